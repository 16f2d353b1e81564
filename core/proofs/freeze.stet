// Why whatever a cell shows can be typed back in.

part of freeze

// Only the object's gap is ever infinite, and a material has a name and a positive index.
spec fn can_be_typed(surface: ResolvedSurface, is_object: Bool) -> Bool {
  surface.curvature is not :infinite
    and (is_object or surface.gap is not :infinite)
    and is_material(surface.index, surface.material)
}

spec fn is_material(index: Value, name: Text?) -> Bool {
  index is :unresolved(_) or (index is :known(number) and number > 0.0 and name is not none)
}

// Whether a rule is a fixed one that an edit may put in this column.
spec fn is_typable(rule: Rule, column: Column, is_object: Bool) -> Bool {
  rule.column() == column
    and rule.is_fixed()
    and rule.has_usable_numbers()
    and (is_object or rule is not :gap(:infinite))
}

proof fn shown_values_can_be_typed(entries: [Entry], shown: Prescription, row: Int) {
  require is_table(entries), shown.follows_from(entries), 0 <= row < entries.size
  require row == 0 or entries[row].gap is not :infinite

  claim can_be_typed(shown.surfaces[row], row == 0)

  names = shown.surfaces.map(surface => surface.material)
  prove every sheet: Sheet {
    if shown.shows(sheet) and cells.solves(entries, sheet) {
      can_be_typed(shown.surfaces[row], row == 0)
    }
  } by {
    if cells.solves(entries, sheet) {
      only_the_object_is_infinite(entries, sheet, row)
      copies_lead_to_a_material(entries, sheet, names, row, range_list(0, entries.size))
    }
  }
}

proof fn only_the_object_is_infinite(entries: [Entry], sheet: Sheet, row: Int) {
  require cells.solves(entries, sheet), 0 <= row < entries.size
  require row == 0 or entries[row].gap is not :infinite

  claim sheet.at(row, :curvature) is not :infinite
  claim row == 0 or sheet.at(row, :gap) is not :infinite

  // A slide has no formula, but it's either circular or solved within its travel.
  gap = gap_at(row)
  if not is_moved(entries, gap) and is_slide(entries, gap) and not cells.is_circular(entries, gap) {
    solver.lone_slide_is_moved(entries, gap)
  }
}

// `ahead` has each row that the chain of copies has yet to reach, and loses one at each step.
proof fn copies_lead_to_a_material(
  entries: [Entry],
  sheet: Sheet,
  names: [Text?],
  row: Int,
  ahead: [Int],
) {
  spec spot = Spot { row, column: :material }

  require is_table(entries), cells.solves(entries, sheet), cells.names_materials(entries, names)
  require 0 <= row < entries.size
  require every other in 0..entries.size {
    if cells.depends(entries, spot, Spot { ..spot, row: other }) { ahead.has(other) }
  }

  decreases ahead.size

  claim is_material(sheet.at(row, :material), names[row])

  if entries[row].material is :pickup(id) and not cells.is_circular(entries, spot) {
    source = Spot { ..spot, row: place_in(entries, id) }
    if not cells.is_circular(entries, source) {
      solver.need_is_dependence(entries, spot, source)
      prove every other: Spot {
        if cells.depends(entries, source, other) { cells.depends(entries, spot, other) }
      } by {
        solver.dependence_is_transitive(entries, spot, source, other)
      }

      if ahead.find(source.row) is some(at) {
        copies_lead_to_a_material(entries, sheet, names, source.row, ahead.without(at))
      }
    }
  }
}

// Each scope has one of the rules in `shown`, or else the shared rule.
proof fn every_rule_is_typed(
  before: Row,
  after: Row,
  column: Column,
  zooms: [ZoomId],
  shown: [Rule],
  is_object: Bool,
) {
  require shown.size == zooms.size, every rule in shown { is_typable(rule, column, is_object) }
  require has_typed(before, after, column, zooms, shown, zooms.size)
  require every zoom: ZoomId { zooms.has(zoom) or not before.has_own(zoom) }
  require is_typable(after.entry(:shared).rule(column), column, is_object)

  claim every scope: Scope {
    is_typable(after.entry(scope).rule(column), column, is_object)
  }
}

proof fn typed_rules_stay_sound(before: [Row], after: [Row], at: Size, column: Column) {
  require are_sound(before), changes_one_cell(before, after, at, column)
  require every scope: Scope {
    is_typable(after[at].entry(scope).rule(column), column, at == 0)
  }

  claim are_sound(after)

  prove every other, row in before { after[other].id == row.id }
  prove every other, row in after { row.makes_sense_at(before, Site.of_row(other)) }
}

spec fn are_distinct(zooms: [ZoomId]) -> Bool {
  every at, zoom in zooms {
    every earlier in 0..at { zooms[earlier] != zoom }
  }
}

// The first `count` settings have been given their rules in `shown`. No other has gained or lost
// its own.
spec fn has_typed(
  before: Row,
  after: Row,
  column: Column,
  zooms: [ZoomId],
  shown: [Rule],
  count: Int,
) -> Bool {
  require 0 <= count <= zooms.size, shown.size == zooms.size

  shared = after.entry(:shared).rule(column)
  every done in 0..count {
    scope = Scope.zoom(zooms[done])
    needs_own = before.written(column, scope) is not none or shown[done] != shared
    identical(after.written(column, scope), if needs_own { some(shown[done]) } else { none })
  }
    and every zoom: ZoomId {
      zooms[..count].has(zoom)
        or identical(after.written(column, :zoom(zoom)), before.written(column, :zoom(zoom)))
    }
}
