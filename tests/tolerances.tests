// Rounding loses no focus of a slide's, but a real miss isn't taken for one.

import random
import /core/prescription { Prescription }
import /core/rules { Material, Pickup, image_plane, object }
import /lens { Lens }
import ./helpers {
  copies, expect_fault, expect_gaps, fault_at, holds, id_of, is_near, last_place, lens_of, slid_to,
  slides, surface, wide,
}
import ./oracle { expect_resolved }
import ./samples { add_random_surfaces, glass, relay, thin_lens }

fn defocus(solved: Prescription) -> F64 {
  (solved.image_position.number() - solved.image_plane_position.number()).abs()
}

test "a slide behind a held length focuses at either end of its travel" {
  solved = thin_lens(10010.0, 10010.3, 0.0, 9.71).resolve(wide)
  expect_gaps(solved, [("R", 9.71), ("Q", 0.3)])
  expect is_near(solved.image_position, 10.01) and is_near(solved.image_plane_position, 10.01)

  expect_gaps(thin_lens(10010.0, 10010.2, 9.81, 20.0).resolve(wide), [("R", 9.81)])
  expect_gaps(thin_lens(100010.0, 100010.2, 0.0, 9.801).resolve(wide), [("R", 9.801)])
}

test "a slide behind another's follower focuses at either end of its travel" {
  var design = thin_lens(100010.0, 100010.3, 0.0, 0.0)
  (q, r) = (id_of(design, "Q"), id_of(design, "R"))
  t = design.insert(image_plane, surface("T"))
  design.set(q, slides(9.403, 9.403, t))
  design.set(r, holds(100020.3, object, t))
  design.set(r, :material(:fixed(glass)))
  design.set(t, each(slides(0.0, 5.0), slides(-5.0, 0.0)))
  expect_gaps(design.resolve(wide), [("Q", 9.403), ("R", 0.897), ("T", 0.0)])
}

test "a real miss behind a held length can't focus" {
  design = thin_lens(10010.0, 10010.3, 0.0, each(9.7099, 9.71 - 1e-9))
  expect_fault(design.resolve(wide), fault_at(:no_focus, id_of(design, "R"), :gap), ["R"])
}

test "a focus is found at an end of the travel, however the values in front are given" (seed: u64) {
  var rng = random.new(seed), design = Lens.new()
  far = 10.0.pow(2.0 + 4.0 * rng.float())
  design.set(object, :gap(:fixed(far)))
  design.set(object, :curvature(:fixed(far / 100.0)))
  add_random_surfaces(edit design, edit rng, fewest: 2, longest_gap: 9.0)

  // The focus is found with typed values, which are then given as what's left of larger ones.
  typed = design.resolve(wide).surfaces
  slider = typed[typed.size - 1].id
  focus = slid_to(design, slider, -1e20, 1e20).number()
  for at in 1..typed.size - 1 {
    (row, source, scale) = (typed[at], typed[rng.below(at)], 4.0 * rng.float() - 2.0)
    match rng.below(4) {
      0 => design.set(
        row.id,
        holds(far + typed[at + 1].position.number(), object, typed[at + 1].id),
      )
      1 => {
        offset = row.gap.number() - scale * source.gap.number()
        design.set(row.id, copies(source.id, scale, offset))
      }
      2 => {
        offset = row.curvature.number() - scale * source.curvature.number()
        design.set(row.id, :curvature(:pickup(Pickup { source: source.id, scale, offset })))
      }
      else => {}
    }
  }

  for (least, most) in [(focus - 1e3, focus), (focus, focus), (focus, focus + 1e3)] {
    expect slid_to(design, slider, least, most) == :known(focus)
  }

  miss = 1e-3 * (1.0 + focus.abs())
  for (least, most) in [(-1e20, focus - miss), (focus + miss, 1e20)] {
    expect slid_to(design, slider, least, most) == :unresolved(fault_at(:no_focus, slider, :gap))
  }
}

test "a real miss can't focus, however many held lengths include each other" {
  var design = thin_lens(10010.0, 10010.3, 0.0, 0.0)
  r = id_of(design, "R")
  var last = id_of(design, "Q")
  for count in 1..=80 {
    added = design.insert(r, surface("{count}"))
    design.set(last, holds(10010.0 + 0.1 * F64(count), object, added))
    last = added
  }

  expect slid_to(design, r, 0.0, 2.01) == :known(2.01)
  expect slid_to(design, r, 2.01, 9.0) == :known(2.01)
  expect slid_to(design, r, 0.0, 2.01 - 1e-7) == :unresolved(fault_at(:no_focus, r, :gap))
}

test "two positions merge, however a gap in front is given" (step: u8) {
  var design = relay()
  gap = 0.1 * F64(step)
  q = id_of(design, "Q")
  (r, s) = (design.insert(image_plane, surface("R")), design.insert(image_plane, surface("S")))
  design.set(s, :gap(:fixed(1e7)))
  design.set(r, each(holds(1e7 + gap, r), copies(s, -1.0, 1e7 + gap)))
  design.set(q, copies(object, -1.0, 400.0 - gap))
  design.set(object, slides(0.0, 450.0, s))
  expect is_near(design.resolve(wide).surfaces[0].gap, 200.0, 1e-8)
}

test "a lens that blurs at the slide's last digit gets the nearest position" {
  var design = lens_of([
    surface("A", -0.061481307108922995, 17.975207640834636, glass),
    surface("B", 0.00998547375217465),
    surface("C", -0.086955798637183, 0.0, glass),
    surface("D", 0.099654874301816, 2.633642208686968),
    surface("E", 0.0404928408088398, 0.0, glass),
    surface("F", 0.06940441582921172, 31.780583090542862),
    surface("G", -0.08018986093393109, 0.0, glass),
    surface("H", -0.08759488248207957, 35968.383724914755),
  ])
  design.set(object, :gap(:fixed(170.88243650768604)))
  (e, g) = (id_of(design, "E"), id_of(design, "G"))
  design.set(e, slides(30.0, 500.0))
  design.set(id_of(design, "B"), copies(g, -1.9174427059703434, 93.79019429489128))
  design.set(id_of(design, "C"), copies(e, 0.20820232958000728, 69.22631796079165))
  design.set(g, copies(e, 1.354215626291666, -27.8499754166146))
  solved = design.resolve(wide)
  expect_resolved(design.entries(:shared), solved)

  // This was checked with exact fractions.
  expect is_near(solved.surfaces[5].gap, 76.20879991973962, 3e-14)
}

test "with an extreme magnification, the best number may leave the image off its target" {
  var design = Lens.new()
  a = design.insert(image_plane, surface("A", 0.05, 0.0, glass))
  b = design.insert(image_plane, surface("B", 0.0, 100.0))
  c = design.insert(image_plane, surface("C", -0.02, 0.0, Material { name: "dense", index: 2.0 }))
  d = design.insert(image_plane, surface("D", -0.02))
  design.set(object, holds(10200.1, object))
  design.set(a, slides(0.0, 1e10))
  design.set(c, copies(a, -1.0))
  design.set(d, holds(450.0, b))
  solved = design.resolve(wide)
  expect_gaps(solved, [("A", 9709.857), ("object", 40.243)])
  expect is_near(solved.image_plane_position, 10159.857, last_place)
  expect is_near(solved.image_position, 10163.0, 0.5)

  bits = solved.surfaces[1].gap.number().bits()
  design.set(a, :gap(:fixed(F64.from_bits(each(bits - 1, bits + 1)))))
  expect defocus(design.resolve(wide)) > defocus(solved)
}
