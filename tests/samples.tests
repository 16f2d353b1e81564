// Lenses and helpers that the tests share.

import /core/rules { Column, Material, Surface, SurfaceId, air, image_plane }
import /core/values { Cause, CellId, Fault, Value }
import /core/zooms { ZoomId }
import /lens { Lens }

// The zoom setting that a new lens has.
pub const wide = ZoomId { number: 0 }

pub const glass = Material { name: "glass", index: 1.5 }

pub fn surface(
  name: Str,
  curvature: F64 = 0.0,
  gap: F64 = 0.0,
  material: Material = air,
) -> Surface {
  Surface { name, curvature: :fixed(curvature), gap: :fixed(gap), material: :fixed(material) }
}

// Adds a plano-convex element with a focal length of 100, which focuses 96 behind its flat back.
// It's 6 thick, and 50 of air follow it. Returns its front and its back.
pub fn add_singlet(edit design: Lens, name: Str) -> (SurfaceId, SurfaceId) {
  front = design.insert(image_plane, surface("{name} front", 0.02, 6.0, glass))
  back = design.insert(image_plane, surface("{name} back", 0.0, 50.0))
  (front, back)
}

pub fn names(design: Lens) -> List<Text> { design.entries(:shared).map(entry => entry.name) }

pub fn is_near(value: Value, expected: F64, tolerance: F64 = 1e-9) -> Bool {
  value is :known(number) and (number - expected).abs() <= tolerance
}

pub fn fault_at(cause: Cause, id: SurfaceId, column: Column) -> Fault {
  Fault { cause, origin: CellId { surface: id, column } }
}
