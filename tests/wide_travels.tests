// However wide a slide's travel is, it gets the smallest real focus.

import random { Rng }
import /core/rules { Surface, image_plane, object }
import /lens { Lens }
import ./helpers {
  copies, expect_fault, expect_gaps, fault_at, holds, id_of, is_near, last_place, lens_of, slid_to,
  slides, surface, wide,
}
import ./samples { f2, glass, link_gaps }

// The object is at the first lens's focus to 13 digits, so the light behind it is all but parallel.
fn collimated_relay(least: F64, most: F64) -> Lens {
  var design = Lens.new()
  design.set(object, :gap(:fixed(64.86486486486)))
  a = design.insert(image_plane, surface("A", 0.01, 6.0, glass))
  b = design.insert(image_plane, surface("B", -0.02))
  _ = design.insert(image_plane, surface("C", 0.02, 4.0, f2))
  d = design.insert(image_plane, surface("D", -0.02))
  design.set(b, holds(75.0, a))
  design.set(d, slides(least, most))
  design
}

// Adds a random singlet whose focus is on the image so far, apart from this share of its distance,
// and another that takes the nearly parallel light to a new image.
fn add_collimated_pair(edit design: Lens, edit rng: Rng, error: F64) {
  for is_collimator in [true, false] {
    (front, back, thickness) = (0.01 + 0.03 * rng.float(), -0.03 * rng.float(), 9.0 * rng.float())
    rows = design.resolve(wide).surfaces
    last = rows[rows.size - 1]
    if is_collimator {
      lever = 1.0 + thickness * back / 3.0
      to_focus = 2.0 * lever / (front * lever - back)
      to_image = if last.id == object { 0.0 } else { last.gap.number() }
      design.set(last.id, :gap(:fixed(to_image + to_focus * (1.0 + error))))
    } else {
      design.set(last.id, :gap(:fixed(80.0 * rng.float())))
    }

    _ = design.insert(image_plane, surface("{rows.size}", front, thickness, glass))
    added = surface("{rows.size + 1}", back)
    _ = design.insert(image_plane, Surface { ..added, gap: :focus(image_plane) })
  }
}

test "a slide with a wide-open travel finds the same focus" {
  (least, most) = each(
    (0.0, 75.0),
    (0.0, 1e10),
    (0.0, 1e15),
    (0.0, 1e20),
    (0.0, F64.max_value()),
    (-1000.0, 1e20),
  )
  solved = collimated_relay(least, most).resolve(wide)
  expect_gaps(solved, [("D", 39.6957), ("B", 25.3043)])
  expect is_near(solved.focal_length, 34.325, last_place)
  expect is_near(solved.image_position, 75.0) and is_near(solved.image_plane_position, 75.0)
}

test "a wide-open travel that leaves out the focus can't focus" {
  (least, most) = each((0.0, 39.0), (-1e20, 39.0), (40.0, 6e14))
  design = collimated_relay(least, most)
  expect_fault(design.resolve(wide), fault_at(:no_focus, id_of(design, "D"), :gap), ["B", "D"])
}

test "nearly parallel light has a second focus, far away" {
  // This was checked with exact fractions. Rounding leaves it only a few digits.
  expect is_near(collimated_relay(40.0, 1e20).resolve(wide).surfaces[4].gap, 9.379e14, 1e13)
}

test "followers whose moves cancel give no false focus far away" {
  var design = lens_of([
    surface("A", 0.03, 4.1, glass),
    surface("B", 0.013),
    surface("C", 0.05, 20.6, glass),
    surface("D"),
    surface("E", 0.03, 10.4, f2),
    surface("F", 0.02),
  ])
  design.set(object, :gap(:fixed(116.097264207)))
  f = id_of(design, "F")
  design.set(f, slides(0.0, each(200.0, 1e10, 1e20)))
  design.set(id_of(design, "B"), copies(f, -1.0, 84.2))
  design.set(id_of(design, "D"), holds(286.12829595219, id_of(design, "A")))
  expect_fault(design.resolve(wide), fault_at(:no_focus, f, :gap), ["B", "D", "F"])
}

test "widening a travel never changes its first focus, however nearly parallel the light" (
  seed: u64,
) {
  var rng = random.new(seed), design = Lens.new()
  error = each(1e-9, 1e-11, 1e-12, 3e-13, 1e-13, 3e-14, 0.0)
  for _ in 0..=rng.below(2) {
    add_collimated_pair(edit design, edit rng, error * (8.0 * rng.float() - 4.0))
  }

  (rows, planted) = link_gaps(edit design, edit rng)
  slider = design.entries(:shared)[rows[0]].id
  least = planted - 50.0
  focus = slid_to(design, slider, least, planted + 50.0).number()

  // If the lens is still sharp nearby, its position is a matter of rounding.
  if slid_to(design, slider, focus + 1e-6, focus + 1e-6) is :known(_) { return }

  for most in [1e10, 1e13, 1e14, 1e15, 1e16, 1e20, F64.max_value()] {
    expect is_near(slid_to(design, slider, least, most), focus, 1e-6)
  }
}
