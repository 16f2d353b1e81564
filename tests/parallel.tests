// Parallel light has to be told from light that comes to a focus, in spite of rounding.

import random { Rng }
import /core/rules { SurfaceId, image_plane, object }
import /lens { Lens }
import ./helpers { fault_at, is_near, surface, wide }
import ./samples { add_singlet, glass }

// Adds two plano-convex elements with these focal lengths, whose focal points are `defocus` apart.
// Returns the last surface.
fn add_telescope(
  edit design: Lens,
  objective: F64,
  eyepiece: F64,
  defocus: F64 = 0.0,
) -> SurfaceId {
  row = design.entries(:shared).size
  gap = objective - 4.0 + eyepiece + defocus
  _ = design.insert(image_plane, surface("{row}", 2.0 / objective, 6.0, glass))
  _ = design.insert(image_plane, surface("{row + 1}", 0.0, gap))
  _ = design.insert(image_plane, surface("{row + 2}", 2.0 / eyepiece, 6.0, glass))
  design.insert(image_plane, surface("{row + 3}", 0.0, 50.0))
}

test "a large telescope with a short eyepiece has no focus until the eyepiece moves" {
  var design = Lens.new()
  last = add_telescope(edit design, 187_238.0, 6.0)
  design.set(last, :gap(:focus(image_plane)))
  solved = design.resolve(wide)
  expect solved.focal_length == :infinite and solved.image_position == :infinite
  expect solved.faults == [fault_at(:no_focus, last, :gap)]

  var moved = Lens.new()
  _ = add_telescope(edit moved, 187_238.0, 6.0, defocus: 1e-6)
  expect moved.resolve(wide).image_position is :known(_)
}

// The focal lengths of up to four telescopes, which together narrow or widen a beam by as much as
// 100,000 times. The shorter element of each may be concave.
fn random_telescopes(edit rng: Rng) -> List<(F64, F64)> {
  count = 1 + rng.below(4)
  narrows = rng.below(2) == 0
  var left = 1e5.pow(rng.float().sqrt()), telescopes = List<(F64, F64)>()
  for at in 1..=count {
    ratio = if at == count { left } else { left.pow(rng.float()) }
    left /= ratio
    short = 100.0.pow(rng.float()) * if rng.below(2) == 0 { 1.0 } else { -1.0 }
    long = short.abs() * ratio
    telescopes.push(if narrows { (long, short) } else { (short, long) })
  }

  telescopes
}

test "light stays parallel through any row of telescopes, in both directions" (seed: u64) {
  var rng = random.new(seed), design = Lens.new()
  for (objective, eyepiece) in random_telescopes(edit rng) {
    _ = add_telescope(edit design, objective, eyepiece)
  }

  stop = design.insert(image_plane, surface("stop"))
  design.set(stop, :gap(:focus(image_plane)))
  solved = design.resolve(wide)
  expect solved.focal_length == :infinite and solved.image_position == :infinite
  expect solved.faults == [fault_at(:no_focus, stop, :gap)]

  // A camera that's set to infinity sees an object at infinity through them.
  design.remove(stop, stop)
  (_, back) = add_singlet(edit design, "camera")
  design.set(back, :gap(:fixed(96.0)))
  design.set(object, :gap(:focus(image_plane)))
  viewed = design.resolve(wide)
  expect viewed.surfaces[0].gap == :infinite
  expect is_near(viewed.image_position, viewed.image_plane_position.number(), 0.1)
}

test "a row of telescopes has an image once its last element is moved" (seed: u64) {
  var rng = random.new(seed)
  expect_image_once_moved(random_telescopes(edit rng))
}

test "a row of telescopes has an image even if its curvatures' last digits move it" {
  expect_image_once_moved([
    (1.6029087050283521, -1.113220858287151),
    (8122.063088875897, -99.0630377259327),
    (18152.737674204767, 90.56420629635784),
    (331.3237176152275, -86.06027264504372),
  ])
}

// How far the rounding of the telescopes' own curvatures and gaps may move the last inner focus.
fn defocus_from_rounding(telescopes: [(F64, F64)]) -> F64 {
  var defocus = 0.0, previous = 1.0
  for (objective, eyepiece) in telescopes {
    defocus *= (objective / previous).powi(2)
    defocus += F64.epsilon() * (objective.abs() + eyepiece.abs() + 4.0)
    previous = eyepiece
  }

  defocus
}

fn expect_image_once_moved(telescopes: [(F64, F64)]) {
  var design = Lens.new()
  for (objective, eyepiece) in telescopes[..telescopes.size - 1] {
    _ = add_telescope(edit design, objective, eyepiece)
  }

  // By Newton's equation, moving it by f / 100 puts the image 100 f beyond its focal point.
  (objective, eyepiece) = telescopes[telescopes.size - 1]
  _ = add_telescope(edit design, objective, eyepiece, defocus: eyepiece / 100.0)
  solved = design.resolve(wide)
  focal_point = solved.surfaces[solved.surfaces.size - 1].position.number() + eyepiece - 4.0
  tolerance = max(eyepiece.abs(), 100.0 * 100.0 * defocus_from_rounding(telescopes))
  expect is_near(solved.image_position, focal_point + 100.0 * eyepiece, tolerance)
}
