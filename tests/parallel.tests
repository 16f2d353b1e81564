// Parallel light has to be told from light that comes to a focus, in spite of rounding.

import /core/rules { SurfaceId, image_plane }
import /lens { Lens }
import ./samples { fault_at, glass, surface, wide }

// Adds two plano-convex elements with these focal lengths, whose focal points are `defocus` apart.
// Returns the last surface.
fn add_telescope(
  edit design: Lens,
  objective: F64,
  eyepiece: F64,
  defocus: F64 = 0.0,
) -> SurfaceId {
  row = design.entries(:shared).size
  gap = objective - 4.0 + eyepiece + defocus
  _ = design.insert(image_plane, surface("{row}", 2.0 / objective, 6.0, glass))
  _ = design.insert(image_plane, surface("{row + 1}", 0.0, gap))
  _ = design.insert(image_plane, surface("{row + 2}", 2.0 / eyepiece, 6.0, glass))
  design.insert(image_plane, surface("{row + 3}", 0.0, 50.0))
}

test "a large telescope with a short eyepiece has no focus until the eyepiece moves" {
  var design = Lens.new()
  last = add_telescope(edit design, 187_238.0, 6.0)
  design.set(last, :gap(:focus(image_plane)))
  solved = design.resolve(wide)
  expect solved.focal_length == :infinite and solved.image_position == :infinite
  expect solved.faults == [fault_at(:no_focus, last, :gap)]

  var moved = Lens.new()
  _ = add_telescope(edit moved, 187_238.0, 6.0, defocus: 1e-6)
  expect moved.resolve(wide).image_position is :known(_)
}
