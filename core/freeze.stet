// Replaces one cell's rules with the values that they now give.

part proofs/freeze

import /model/cells { Spot }
import /model/freezes { is_fixed_at, stays_put }
import /model/slides { gap_at, is_moved, is_slide }
import ./prescription { Prescription, ResolvedSurface, resolved, value_at }
import ./refusal { Refusal }
import ./rows { Row, Site, are_sound, entries_in }
import ./rules { Column, Entry, Material, Rule, is_table, links_are_placed, place_in }
import ./solver
import ./values { Fault, Sheet, Value }
import ./zooms { Scope, ZoomId }

// A slide may shift by this share of its gap, or of the lens's size. That leaves room for a slide
// in nearly parallel light, which magnifies the rounding of the frozen value.
const shift_tolerance = 1e-6

// Returns the rows with one cell fixed at what it shows in each zoom setting.
pub fn frozen(rows: [Row], zooms: [ZoomId], at: Size, column: Column) -> List<Row> {
  proved require are_sound(rows), at < rows.size, zooms.size > 0, are_distinct(zooms)
  proved require every zoom: ZoomId { zooms.has(zoom) or not rows[at].has_own(zoom) }

  claim succeeds == every zoom in zooms {
    value_at(resolved(rows, zoom), Spot { row: at, column }) is not :unresolved(_)
  }

  claim if succeeds {
    are_sound(result) and changes_one_cell(rows, result, at, column)
  }

  claim if succeeds {
    every zoom in zooms {
      is_fixed_at(result[at].entry(:zoom(zoom)).rule(column), resolved(rows, zoom).surfaces[at])
    }
  }

  claim if succeeds {
    every scope: Scope { result[at].entry(scope).rule(column).is_fixed() }
  }

  claim if succeeds {
    every zoom: ZoomId { zooms.has(zoom) or not result[at].has_own(zoom) }
  }

  claim if succeeds { reads_back_frozen(rows[at], result[at], column, zooms) }

  var shown = List<Rule>()
  for count, zoom in zooms {
    invariant shown.size == count
    invariant every done, each in shown {
      is_typable(each, column, at == 0)
        and is_fixed_at(each, resolved(rows, zooms[done]).surfaces[at])
    }

    solved = resolved(rows, zoom)
    proof shown_values_can_be_typed(entries_in(rows, :zoom(zoom)), solved, at)
    rule = as_typed(solved, at, column) catch fault { fail Refusal.no_number(zoom, fault.cause) }
    shown.push(rule)
  }

  var after = copy rows
  after[at] = fixed_at(rows[at], column, zooms, shown)
  proof every_rule_is_typed(rows[at], after[at], column, zooms, shown, at == 0)
  proof typed_rules_stay_sound(rows, after, at, column)
  after
}

// A slide searches again after a freeze, and may then find another position, or none. A frozen
// follower no longer moves with it, and a frozen copy or held length in front of it no longer
// widens its tolerance.
pub fn check_nothing_moves(before: [Row], after: [Row], zooms: [ZoomId]) {
  proved require are_sound(before), are_sound(after), after.size == before.size

  claim succeeds == moves_nothing(before, after, zooms)

  for zoom in zooms {
    (was, now) = (resolved(before, zoom), resolved(after, zoom))
    if not nothing_moves(entries_in(before, :zoom(zoom)), was, now) {
      fail Refusal.moves_slide(zoom)
    }
  }
}

// The rule that a designer would type to get what a cell shows.
fn as_typed(solved: Prescription, at: Size, column: Column) -> Rule fails Fault {
  proved require at < solved.surfaces.size, can_be_typed(solved.surfaces[at], at == 0)

  claim succeeds == (value_at(solved, Spot { row: at, column }) is not :unresolved(_))
  claim if succeeds {
    is_typable(result, column, at == 0) and is_fixed_at(result, solved.surfaces[at])
  }

  surface = solved.surfaces[at]
  match column {
    :curvature => :curvature(:fixed(surface.curvature.number()))
    :gap => :gap(if surface.gap is :infinite { :infinite } else { :fixed(surface.gap.number()) })
    :material => {
      index = surface.index.number()
      name = surface.material else panic("a material that has an index has a name")
      :material(:fixed(Material { name, index }))
    }
  }
}

// Gives each zoom setting its rule in `shown`, by way of the shared rule where it can.
fn fixed_at(before: Row, column: Column, zooms: [ZoomId], shown: [Rule]) -> Row {
  proved require zooms.size > 0, shown.size == zooms.size, are_distinct(zooms)
  proved require before.entry(:shared).has_usable_numbers()
  proved require every rule in shown {
    rule.column() == column and rule.is_fixed() and rule.has_usable_numbers()
  }

  claim changes_one_column(before, result, column)
  claim reads_back_frozen(before, result, column, zooms)
  claim has_typed(before, result, column, zooms, shown, zooms.size)
  claim (before.entry(:shared).rule(column).is_fixed()
      and identical(result.entry(:shared).rule(column), before.entry(:shared).rule(column)))
    or any rule in shown { identical(result.entry(:shared).rule(column), rule) }

  var row = copy before
  if not before.entry(:shared).rule(column).is_fixed() {
    first_user = zooms.find_where(zoom => not before.entry(:zoom(zoom)).has_own(column))
    row.set(:shared, shown[first_user else 0])
  }

  shared = row.entry(:shared).rule(column)
  for at, zoom in zooms {
    invariant changes_one_column(before, row, column),
      identical(row.entry(:shared).rule(column), shared)
    invariant has_typed(before, row, column, zooms, shown, at)

    if before.entry(:zoom(zoom)).has_own(column) or shown[at] != shared {
      row.set(:zoom(zoom), shown[at])
    }
  }

  row
}

// Only the slides' numbers are compared. The others follow from those by the same formulas as
// before, which may magnify their rounding, as in the focal length of a lens with hardly any power.
fn nothing_moves(entries: [Entry], before: Prescription, after: Prescription) -> Bool {
  proved require before.surfaces.size == entries.size, after.surfaces.size == entries.size

  claim result == stays_put(entries, before, after, lens_size(before))

  size = lens_size(before)
  for at, was in before.surfaces {
    now = after.surfaces[at]
    if not (is_same_kind(was.gap, now.gap) and is_same_kind(was.position, now.position)) {
      return false
    }

    if entries[at].gap is :slide(_) and was.gap is :known(from) and now.gap is :known(to) {
      if (to - from).abs() > shift_tolerance * max(from.abs(), size) { return false }
    }
  }

  is_same_kind(before.focal_length, after.focal_length)
    and is_same_kind(before.image_position, after.image_position)
    and is_same_kind(before.image_plane_position, after.image_plane_position)
}

// Whether two values are both numbers, both infinite, or have the same fault.
fn is_same_kind(a: Value, b: Value) -> Bool { (a is :known(_) and b is :known(_)) or a == b }

// A length to judge rounding by when a slide is near 0. The radii keep a very long gap, such as a
// far object's, from hiding a real move.
fn lens_size(shown: Prescription) -> F64 {
  var longest_gap = 0.0, strongest_curvature = 0.0
  for surface in shown.surfaces {
    if surface.gap is :known(gap) { longest_gap = max(longest_gap, gap.abs()) }
    if surface.curvature is :known(curvature) {
      strongest_curvature = max(strongest_curvature, curvature.abs())
    }
  }

  min(longest_gap, 1.0 / strongest_curvature)
}

pub spec fn moves_nothing(before: [Row], after: [Row], zooms: [ZoomId]) -> Bool {
  are_sound(before) and are_sound(after) and every zoom in zooms {
    was = resolved(before, zoom)
    stays_put(entries_in(before, :zoom(zoom)), was, resolved(after, zoom), lens_size(was))
  }
}

// Every other cell reads back as it did, in every scope.
pub spec fn changes_one_cell(before: [Row], after: [Row], at: Size, column: Column) -> Bool {
  after.size == before.size
    and at < before.size
    and every other, row in before { other == at or identical(after[other], row) }
    and changes_one_column(before[at], after[at], column)
}

spec fn changes_one_column(before: Row, after: Row, column: Column) -> Bool {
  after.id == before.id
    and after.name == before.name
    and (column is :curvature or identical(after.curvature, before.curvature))
    and (column is :gap or identical(after.gap, before.gap))
    and (column is :material or identical(after.material, before.material))
}

// Which of a frozen cell's values is shared, and which settings have their own.
pub spec fn reads_back_frozen(before: Row, after: Row, column: Column, zooms: [ZoomId]) -> Bool {
  (was_shared, shared) = (before.entry(:shared).rule(column), after.entry(:shared).rule(column))
  first_user = zooms.find_where(zoom => not before.entry(:zoom(zoom)).has_own(column))
  source = zooms.get(first_user else 0) else return false
  shared
      == (if was_shared.is_fixed() { was_shared } else { after.entry(:zoom(source)).rule(column) })
    and every zoom: ZoomId {
      (was, now) = (before.entry(:zoom(zoom)), after.entry(:zoom(zoom)))
      now.has_own(column) == (was.has_own(column) or now.rule(column) != shared)
    }
}
