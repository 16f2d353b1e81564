// The stored rows of a table, and the checks that an edit has to pass.

import ./refusal { Refusal }
import ./rules { CurvatureRule, GapRule, MaterialRule, Rule, Surface, SurfaceId, image_plane }

pub data Row {
  id: SurfaceId,
  name: Text,
  curvature: CurvatureRule,
  gap: GapRule,
  material: MaterialRule,
}

pub fn Row.new(id: SurfaceId, take surface: Surface) -> Row {
  Surface { name, curvature, gap, material } = take surface
  Row { id, name, curvature, gap, material }
}

pub fn Row.set(edit self, rule: Rule) {
  match rule {
    :curvature(curvature) => @curvature = curvature
    :gap(gap) => @gap = gap
    :material(material) => @material = material
  }
}

// Where a surface is along the axis. The image plane comes just after the last row.
pub fn place_of(rows: [Row], id: SurfaceId) -> Size {
  if id == image_plane { return rows.size }
  rows.find_where(row => row.id == id) else fail Refusal.unknown_surface(id)
}

// The index of a surface's row.
pub fn row_of(rows: [Row], id: SurfaceId) -> Size {
  if id == image_plane { fail Refusal.end_of_table }
  place_of(rows, id)
}

// The indexes of the first and last rows of a run of surfaces, which can't include the object.
pub fn range_of(rows: [Row], first: SurfaceId, last: SurfaceId) -> (Size, Size) {
  (low, high) = (row_of(rows, first), row_of(rows, last))
  if low > high { fail Refusal.backward_range }
  if low == 0 { fail Refusal.end_of_table }
  (low, high)
}

// Refusals list surfaces by name, so a name has to tell its surface from the others.
pub fn check_name(rows: [Row], id: SurfaceId, name: Str) {
  if name.is_blank() { fail Refusal.blank_name }
  if rows.any(row => row.name == name and row.id != id) { fail Refusal.name_taken(name) }
}

// Refuses a rule that can't stand in the row at this index.
pub fn check_rule(at: Size, rule: Rule) {
  if not rule.has_usable_numbers() { fail Refusal.bad_number }
  if rule is :gap(:infinite) and at != 0 { fail Refusal.misplaced_rule }
}
