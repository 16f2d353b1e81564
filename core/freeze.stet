// Replaces one cell's rules with the values that they now give.

import ./prescription { Prescription, ResolvedSurface }
import ./refusal { Refusal }
import ./rows { Row }
import ./rules { Column, Entry, Material, Rule }
import ./values { Fault, Value }
import ./zooms { ZoomId }

// A slide may shift by this share of its gap, or of the lens's size. That's far more than ordinary
// rounding, and far less than lies between two positions that its search can tell apart.
const shift_tolerance = 1e-9

// Returns the rows with one cell fixed at what it shows in each zoom setting.
pub fn frozen(rows: [Row], zooms: [ZoomId], at: Size, column: Column) -> List<Row> {
  var shown = List<Rule>()
  for zoom in zooms {
    rule = as_typed(resolved(rows, zoom).surfaces[at], column) catch fault {
      fail Refusal.no_number(zoom, fault.cause)
    }

    shown.push(rule)
  }

  var after = copy rows
  after[at] = fixed_at(rows[at], column, zooms, shown)

  // A slide searches again without a follower that's frozen, and may then find a smaller position,
  // or none.
  for zoom in zooms {
    if not nothing_moves(entries_in(rows, zoom), resolved(rows, zoom), resolved(after, zoom)) {
      fail Refusal.moves_slide(zoom)
    }
  }

  after
}

fn entries_in(rows: [Row], zoom: ZoomId) -> List<Entry> { rows.map(row => row.entry(:zoom(zoom))) }

fn resolved(rows: [Row], zoom: ZoomId) -> Prescription { Prescription.of(entries_in(rows, zoom)) }

// The rule that a designer would type to get what a cell shows.
fn as_typed(surface: ResolvedSurface, column: Column) -> Rule fails Fault {
  match column {
    :curvature => :curvature(:fixed(surface.curvature.number()))
    :gap => :gap(if surface.gap is :infinite { :infinite } else { :fixed(surface.gap.number()) })
    :material => {
      index = surface.index.number()
      name = surface.material else panic("a material that has an index has a name")
      :material(:fixed(Material { name, index }))
    }
  }
}

// Gives each zoom setting its rule in `shown`, by way of the shared rule where it can.
fn fixed_at(before: Row, column: Column, zooms: [ZoomId], shown: [Rule]) -> Row {
  var row = copy before
  if not before.entry(:shared).rule(column).is_fixed() {
    first_user = zooms.find_where(zoom => not before.entry(:zoom(zoom)).has_own(column))
    row.set(:shared, shown[first_user else 0])
  }

  shared = row.entry(:shared).rule(column)
  for at, zoom in zooms {
    if before.entry(:zoom(zoom)).has_own(column) or shown[at] != shared {
      row.set(:zoom(zoom), shown[at])
    }
  }

  row
}

// Only the slides' numbers are compared. The others follow from those by the same formulas as
// before, which may magnify their rounding, as in the focal length of a lens with hardly any power.
fn nothing_moves(entries: [Entry], before: Prescription, after: Prescription) -> Bool {
  size = lens_size(before)
  for at, was in before.surfaces {
    now = after.surfaces[at]
    if not (is_same_kind(was.gap, now.gap) and is_same_kind(was.position, now.position)) {
      return false
    }

    if entries[at].gap is :slide(_) and was.gap is :known(from) and now.gap is :known(to) {
      if (to - from).abs() > shift_tolerance * max(from.abs(), size) { return false }
    }
  }

  is_same_kind(before.focal_length, after.focal_length)
    and is_same_kind(before.image_position, after.image_position)
    and is_same_kind(before.image_plane_position, after.image_plane_position)
}

// Whether two values are both numbers, both infinite, or have the same fault.
fn is_same_kind(a: Value, b: Value) -> Bool { (a is :known(_) and b is :known(_)) or a == b }

// A length to judge rounding by when a slide is near 0. The radii keep a very long gap, such as a
// far object's, from hiding a real move.
fn lens_size(shown: Prescription) -> F64 {
  var longest_gap = 0.0, strongest_curvature = 0.0
  for surface in shown.surfaces {
    if surface.gap is :known(gap) { longest_gap = max(longest_gap, gap.abs()) }
    if surface.curvature is :known(curvature) {
      strongest_curvature = max(strongest_curvature, curvature.abs())
    }
  }

  min(longest_gap, 1.0 / strongest_curvature)
}
