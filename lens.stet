// An editable table of lens surfaces, whose values may be linked to others or solved.

import ./core/prescription { Prescription }
import ./core/refusal { Refusal }
import ./core/rows { Row, check_name, check_rule, place_of, range_of, row_of }
import ./core/rules { Rule, Surface, SurfaceId, air, image_plane, object }

// The object's row comes first, and then the surfaces in the order that light meets them.
pub type Lens { rows: List<Row>, next_surface: Int }

// The first row of every lens. Its gap is the object distance.
export fn object_id() -> SurfaceId { object }

// The plane where every lens's last gap ends. It has no row.
export fn image_plane_id() -> SurfaceId { image_plane }

// A lens with no surfaces yet, and an object at infinity in air.
export fn Lens.new() -> Lens {
  surface = Surface {
    name: "object",
    curvature: :fixed(0.0),
    gap: :infinite,
    material: :fixed(air),
  }

  Lens { rows: [Row.new(object, surface)], next_surface: image_plane.number + 1 }
}

// The rules of every row, starting with the object's.
export fn Lens.entries(self) -> List<Row> { @rows }

// Works out every value, the focal length and the image position. Nothing is kept from one call to
// the next, so the answer is always current.
export fn Lens.resolve(self) -> Prescription { Prescription.of(@rows) }

// Adds a surface in front of another, or in front of the image plane.
export fn Lens.insert(edit self, before: SurfaceId, surface: Surface) -> SurfaceId fails Refusal {
  at = place_of(@rows, before)
  if at == 0 { fail :end_of_table }

  id = SurfaceId { number: @next_surface }
  check_name(@rows, id, surface.name)
  check_rule(at, :curvature(surface.curvature))
  check_rule(at, :gap(surface.gap))
  check_rule(at, :material(surface.material))

  @rows.insert(at, Row.new(id, surface))
  @next_surface += 1
  id
}

// Deletes the surfaces from `first` to `last`, each with the gap that follows it.
export fn Lens.remove(edit self, first: SurfaceId, last: SurfaceId) fails Refusal {
  (low, high) = range_of(@rows, first, last)
  @rows.remove_range(low, high + 1)
}

export fn Lens.rename(edit self, surface: SurfaceId, name: Str) fails Refusal {
  at = row_of(@rows, surface)
  check_name(@rows, surface, name)
  @rows[at].name = name
}

// Replaces the rule for a surface's curvature, gap or material.
export fn Lens.set(edit self, surface: SurfaceId, rule: Rule) fails Refusal {
  at = row_of(@rows, surface)
  check_rule(at, rule)
  @rows[at].set(rule)
}
