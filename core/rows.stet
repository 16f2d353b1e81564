// The stored rows of a table, and the checks that an edit has to pass.

import ./refusal { Refusal }
import ./rules {
  CurvatureRule, Entry, GapRule, MaterialRule, Rule, Surface, SurfaceId, image_plane,
}
import ./values { Column }
import ./zooms { Cell, Scope, ZoomId }

pub data Row {
  id: SurfaceId,
  name: Text,
  curvature: Cell<CurvatureRule>,
  gap: Cell<GapRule>,
  material: Cell<MaterialRule>,
}

pub fn Row.new(id: SurfaceId, surface: Surface) -> Row {
  Row {
    id,
    name: surface.name,
    curvature: Cell { shared: surface.curvature },
    gap: Cell { shared: surface.gap },
    material: Cell { shared: surface.material },
  }
}

pub fn Row.entry(self, scope: Scope) -> Entry {
  Entry {
    id: @id,
    name: @name,
    curvature: @curvature.rule(scope),
    gap: @gap.rule(scope),
    material: @material.rule(scope),
    has_own_curvature: @curvature.has_own(scope),
    has_own_gap: @gap.has_own(scope),
    has_own_material: @material.has_own(scope),
  }
}

pub fn Row.set(edit self, scope: Scope, rule: Rule) {
  match rule {
    :curvature(curvature) => @curvature.set(scope, curvature)
    :gap(gap) => @gap.set(scope, gap)
    :material(material) => @material.set(scope, material)
  }
}

pub fn Row.clear_own(edit self, column: Column, zoom: ZoomId) {
  match column {
    :curvature => @curvature.clear_own(zoom)
    :gap => @gap.clear_own(zoom)
    :material => @material.clear_own(zoom)
  }
}

pub fn Row.copy_own(edit self, from: ZoomId, to: ZoomId) {
  @curvature.copy_own(from, to)
  @gap.copy_own(from, to)
  @material.copy_own(from, to)
}

// Where a surface is along the axis. The image plane comes just after the last row.
pub fn place_of(rows: [Row], id: SurfaceId) -> Size {
  if id == image_plane { return rows.size }
  rows.find_where(row => row.id == id) else fail Refusal.unknown_surface(id)
}

// The index of a surface's row.
pub fn row_of(rows: [Row], id: SurfaceId) -> Size {
  if id == image_plane { fail Refusal.end_of_table }
  place_of(rows, id)
}

// The indexes of the first and last rows of a run of surfaces, which can't include the object.
pub fn range_of(rows: [Row], first: SurfaceId, last: SurfaceId) -> (Size, Size) {
  (low, high) = (row_of(rows, first), row_of(rows, last))
  if low > high { fail Refusal.backward_range }
  if low == 0 { fail Refusal.end_of_table }
  (low, high)
}

// Refusals list surfaces by name, so a name has to tell its surface from the others.
pub fn check_name(rows: [Row], id: SurfaceId, name: Str) {
  if name.is_blank() { fail Refusal.blank_name }
  if rows.any(row => row.name == name and row.id != id) { fail Refusal.name_taken(name) }
}

// Refuses a rule that can't stand in the row at this index.
pub fn check_rule(at: Size, rule: Rule) {
  if not rule.has_usable_numbers() { fail Refusal.bad_number }
  if rule is :gap(:infinite) and at != 0 { fail Refusal.misplaced_rule }
}
