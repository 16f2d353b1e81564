import random
import /core/prescription { Prescription }
import /core/refusal { Refusal }
import /core/rules { Material, Pickup, Rule, Slide, Surface, image_plane, object }
import /lens { Lens }
import ./helpers {
  copies, expect_fault, expect_gaps, fault_at, holds, id_of, is_near, last_place, lens_of, slid_to,
  slides, surface, wide,
}
import ./oracle { expect_resolved }
import ./samples {
  add_collimated_pair, add_linked_lens, add_random_surfaces, add_singlet, f2, glass, link_gaps,
  relay, zoom_lens,
}

fn expect_circular(design: Lens, names: [Str]) {
  expect design.resolve(wide).faults
    == names.map(name => fault_at(:circular, id_of(design, name), :gap))
}

test "a slide with no followers focuses within its travel, or not at all" {
  var design = zoom_lens()
  d = id_of(design, "D")
  design.set(id_of(design, "F"), :gap(:fixed(55.0)))
  expect_gaps(design.resolve(wide), [("D", 50.2541)])

  design.set(d, each(slides(0.0, 50.254), slides(50.2542, 70.0)))
  expect design.resolve(wide).faults == [fault_at(:no_focus, d, :gap)]
}

test "the object can slide, but not to infinity" {
  var design = Lens.new()
  (_, back) = add_singlet(edit design, "A")
  design.set(object, slides(-F64.max_value(), F64.max_value()))
  design.set(back, :gap(:fixed(146.0)))
  expect_gaps(design.resolve(wide), [("object", 300.0)])

  design.set(back, :gap(:fixed(96.0)))
  expect design.resolve(wide).faults == [fault_at(:no_focus, object, :gap)]
}

test "a bad slide is refused, and changes nothing" {
  var design = zoom_lens()
  (d, before) = (id_of(design, "D"), design.entries(:zoom(wide)))
  (slide, reason) = each(
    (Slide { least: 70.0, most: 0.0 }, Refusal.backward_travel),
    (Slide { least: 0.0, most: F64.infinity() }, Refusal.bad_number),
    (Slide { least: -F64.infinity(), most: 0.0 }, Refusal.bad_number),
    (Slide { least: F64.nan(), most: 70.0 }, Refusal.bad_number),
    (Slide { least: 0.0, most: F64.nan() }, Refusal.bad_number),
    (Slide { target: d, least: 0.0, most: 70.0 }, Refusal.misplaced_rule),
  )
  added = Surface { ..surface("S"), gap: :slide(slide) }
  expect design.set(d, :gap(:slide(slide))) fails refusal and refusal == reason
  expect design.insert(id_of(design, "E"), added) fails other and other == reason
  expect design.entries(:zoom(wide)) == before
}

test "a flip takes a sliding thickness along, unless it would pass its target" {
  var design = Lens.new()
  (front, back) = add_singlet(edit design, "A")
  design.set(front, slides(1.0, 90.0))
  expect_gaps(design.resolve(wide), [("A front", 75.0)])

  design.flip(front, back)
  expect design.entries(:shared)[1].rule(:gap) == slides(1.0, 90.0)
  expect design.resolve(wide).faults == [fault_at(:no_focus, back, :gap)]

  design.set(back, slides(1.0, 90.0, front))
  expect design.flip(back, front) fails :breaks_solves(["A back"])
}

test "a zoom keeps its image on the sensor, each setting by its own rules" {
  var design = zoom_lens()
  (b, d) = (id_of(design, "B"), id_of(design, "D"))
  middle = design.add_zoom(wide)
  tele = design.add_zoom(wide)
  design.set(b, :gap(:fixed(30.0)), :zoom(middle))
  design.set(b, :gap(:fixed(50.0)), :zoom(tele))
  for (zoom, slid, rest, focal_length) in [
    (wide, 59.9524, 53.0476, 30.5919),
    (middle, 37.3626, 55.6374, 50.6586),
    (tele, 18.8584, 54.1416, 81.0794),
  ] {
    solved = design.resolve(zoom)
    expect_gaps(solved, [("D", slid), ("F", rest)])
    expect is_near(solved.focal_length, focal_length, last_place)
    expect is_near(solved.image_position, 135.0) and is_near(solved.image_plane_position, 135.0)
  }

  before = design.resolve(wide)
  design.set(object, :gap(:fixed(1000.0)), :zoom(middle))
  design.set(d, slides(20.0, 70.0), :zoom(tele))
  expect design.resolve(wide) == before
  expect_gaps(design.resolve(middle), [("D", 33.7371), ("F", 59.2629)])
  expect_fault(design.resolve(tele), fault_at(:no_focus, d, :gap), ["D", "F"])
  expect design.resolve(tele).focal_length is :unresolved(_)
}

test "the travel chooses between a relay's two positions" {
  var design = relay()
  for (least, most, gap) in [
    (0.0, 450.0, 150.0),
    (200.0, 450.0, 300.0),
    (200.0, 300.0, 300.0),
    (150.0, 150.0, 150.0),
  ] {
    design.set(object, slides(least, most))
    expect_gaps(design.resolve(wide), [("object", gap), ("Q", 450.0 - gap)])
  }

  design.set(object, slides(160.0, 290.0))
  expect_fault(design.resolve(wide), fault_at(:no_focus, object, :gap), ["object", "Q"])
}

test "a relay focuses at life size, but in no shorter length" {
  expect_gaps(relay(400.0).resolve(wide), [("object", 200.0), ("Q", 200.0)])

  solved = relay(399.0).resolve(wide)
  expect_fault(solved, fault_at(:no_focus, object, :gap), ["object", "Q"])
  expect is_near(solved.focal_length, 100.0)
}

test "a slide keeps focus as a filter comes and goes, and its group is flipped" {
  var design = zoom_lens()
  g = design.insert(image_plane, surface("G", 0.0, 3.0, glass))
  h = design.insert(image_plane, surface("H", 0.0, 2.0))
  expect_gaps(design.resolve(wide), [("D", 58.73), ("F", 49.27)])

  design.remove(g, h)
  expect_gaps(design.resolve(wide), [("D", 59.9524), ("F", 53.0476)])

  design.flip(id_of(design, "E"), id_of(design, "F"))
  expect_gaps(design.resolve(wide), [("D", 61.7558), ("E", 51.2442)])
}

test "three followers move with a slide, but four are circular" {
  var design = zoom_lens()
  d = id_of(design, "D")
  stop = design.insert(id_of(design, "E"), surface("S"))
  design.set(stop, copies(d, 2.0))
  design.set(id_of(design, "B"), copies(d, -1.0, 40.0))
  expect_gaps(design.resolve(wide), [
    ("B", 26.1194),
    ("D", 13.8806),
    ("S", 27.7612),
    ("F", 55.2388),
  ])

  design.set(object, copies(d, offset: 1000.0))
  expect_circular(design, ["object", "B", "D", "S", "F"])
}

test "a circle with a focus solve, a second slide or a circle of its own is circular" {
  var design = zoom_lens()
  (b, d, f) = (id_of(design, "B"), id_of(design, "D"), id_of(design, "F"))
  (changed, rule) = each(
    (f, Rule.gap(:focus(image_plane))),
    (d, Rule.gap(:focus(image_plane))),
    (f, slides(0.0, 70.0)),
    (b, copies(f, 0.1)),
  )
  design.set(changed, rule)
  if changed == b {
    expect_circular(design, ["B", "D", "F"])
  } else {
    expect_circular(design, ["D", "F"])
  }
}

test "a slide relies on its target" {
  var design = zoom_lens()
  r = design.insert(image_plane, surface("R"))
  design.set(id_of(design, "D"), slides(0.0, 70.0, r))
  expect_gaps(design.resolve(wide), [("D", 59.9524)])
  expect design.remove(r, r) fails :in_use(["D"])
}

test "slides in separate circles are each solved, and the first's fault reaches the second" {
  var design = relay()
  r = design.insert(image_plane, surface("R"))
  _ = design.insert(image_plane, surface("T", 0.01, 0.0, glass))
  u = design.insert(image_plane, surface("U", -0.01))
  design.set(object, slides(0.0, 450.0, r))
  design.set(id_of(design, "Q"), holds(450.0, object, r))
  design.set(r, slides(200.0, 450.0))
  design.set(u, holds(900.0, object))
  expect_gaps(design.resolve(wide), [("object", 150.0), ("Q", 300.0), ("R", 300.0), ("U", 150.0)])

  design.set(object, slides(0.0, 100.0, r))
  expect_fault(design.resolve(wide), fault_at(:no_focus, object, :gap), ["object", "Q", "R", "U"])
}

test "a flat plate in a held length focuses at the least of its travel, or nowhere" {
  var design = Lens.new()
  (front, back) = add_singlet(edit design, "A")
  _ = design.insert(image_plane, surface("G", 0.0, 3.0, glass))
  h = design.insert(image_plane, surface("H"))
  design.set(back, slides(100.0, each(120.0, F64.max_value())))
  design.set(h, holds(103.0, front))
  expect_gaps(design.resolve(wide), [("A back", 100.0), ("H", -6.0)])

  design.set(h, holds(103.000001, front))
  expect_fault(design.resolve(wide), fault_at(:no_focus, back, :gap), ["A back", "H"])
}

test "a fault that only a follower needs spoils the whole circle" {
  var design = zoom_lens()
  r = design.insert(image_plane, surface("R"))
  design.set(id_of(design, "D"), slides(0.0, each(1.0, 70.0), r))
  design.set(r, copies(r))
  expect_fault(design.resolve(wide), fault_at(:circular, r, :gap), ["D", "F", "R"])
}

test "a follower that's out of range at every position is the cell to mend" {
  var design = zoom_lens()
  (d, f) = (id_of(design, "D"), id_of(design, "F"))
  design.set(d, slides(10.0, 70.0))
  design.set(id_of(design, "B"), copies(d))
  design.set(f, each(holds(135.0, object), copies(d, 1e308), copies(d, -1e308)))
  expect_fault(design.resolve(wide), fault_at(:out_of_range, f, :gap), ["B", "D", "F"])
}

test "a follower that's out of range at some positions rules out just those" {
  var design = relay()
  q = id_of(design, "Q")
  r = design.insert(image_plane, surface("R"))
  design.set(r, copies(object, 1e306))
  design.set(q, copies(r, -1e-306, 450.0))
  design.set(object, slides(-1000.0, 1000.0, r))
  expect_gaps(design.resolve(wide), [("object", 150.0), ("Q", 300.0)])

  design.set(object, slides(160.0, 1000.0, r))
  expect_fault(design.resolve(wide), fault_at(:no_focus, object, :gap), ["object", "Q", "R"])
}

test "narrowing the travel goes through each focus of a random lens in turn" (seed: u64) {
  var rng = random.new(seed), design = Lens.new()
  (rows, planted) = add_linked_lens(edit design, edit rng)
  (ids, slider, followers) =
    (design.entries(:shared).map(entry => entry.id), rows[0], rows.size - 1)
  most = planted + each(0.0, 500.0)
  var least = planted - each(0.0, 500.0), found = List<F64>()
  while least <= most {
    design.set(ids[slider], slides(least, most))
    solved = design.resolve(wide)
    expect_resolved(design.entries(:shared), solved)
    :known(position) = solved.surfaces[slider].gap else break

    // In nearly parallel light, the last focus may still be within the tolerance of the new least.
    if found.is_empty() or position != least { found.push(position) }
    expect found.size <= followers + 1
    least = position + 1e-6 * (1.0 + position.abs())
  }

  expect found.any(position => position.is_near(planted, 1e-6 * (1.0 + planted.abs())))
}

test "extreme numbers give a whole circle numbers or one fault" (
  a: F64,
  b: F64,
  scale: F64,
  total: F64,
) {
  if not [a, b, scale, total].all(number => number.is_finite()) { return }

  var design = relay(each(450.0, total))
  design.set(object, slides(min(a, b), max(a, b)))
  design.set(id_of(design, "P"), copies(object, each(0.0, scale)))
  solved = design.resolve(wide)
  if solved.surfaces[0].gap is :unresolved(fault) {
    expect_fault(solved, fault, ["object", "P", "Q"])
  } else {
    expect min(a, b) <= solved.surfaces[0].gap.number() <= max(a, b)
    expect solved.surfaces.all(row => row.gap is :known(_))
  }
}

test "a lens that blurs at the slide's last digit gets the nearest position" {
  var design = lens_of([
    surface("A", -0.061481307108922995, 17.975207640834636, glass),
    surface("B", 0.00998547375217465),
    surface("C", -0.086955798637183, 0.0, glass),
    surface("D", 0.099654874301816, 2.633642208686968),
    surface("E", 0.0404928408088398, 0.0, glass),
    surface("F", 0.06940441582921172, 31.780583090542862),
    surface("G", -0.08018986093393109, 0.0, glass),
    surface("H", -0.08759488248207957, 35968.383724914755),
  ])
  design.set(object, :gap(:fixed(170.88243650768604)))
  (e, g) = (id_of(design, "E"), id_of(design, "G"))
  design.set(e, slides(30.0, 500.0))
  design.set(id_of(design, "B"), copies(g, -1.9174427059703434, 93.79019429489128))
  design.set(id_of(design, "C"), copies(e, 0.20820232958000728, 69.22631796079165))
  design.set(g, copies(e, 1.354215626291666, -27.8499754166146))
  solved = design.resolve(wide)
  expect_resolved(design.entries(:shared), solved)

  // This was checked with exact fractions.
  expect is_near(solved.surfaces[5].gap, 76.20879991973962, 3e-14)
}

// The object is at the first lens's focus to 13 digits, so the light behind it is all but parallel.
fn collimated_relay(least: F64, most: F64) -> Lens {
  var design = Lens.new()
  design.set(object, :gap(:fixed(64.86486486486)))
  a = design.insert(image_plane, surface("A", 0.01, 6.0, glass))
  b = design.insert(image_plane, surface("B", -0.02))
  _ = design.insert(image_plane, surface("C", 0.02, 4.0, f2))
  d = design.insert(image_plane, surface("D", -0.02))
  design.set(b, holds(75.0, a))
  design.set(d, slides(least, most))
  design
}

test "a slide with a wide-open travel finds the same focus" {
  (least, most) = each(
    (0.0, 75.0),
    (0.0, 1e10),
    (0.0, 1e15),
    (0.0, 1e20),
    (0.0, F64.max_value()),
    (-1000.0, 1e20),
  )
  solved = collimated_relay(least, most).resolve(wide)
  expect_gaps(solved, [("D", 39.6957), ("B", 25.3043)])
  expect is_near(solved.focal_length, 34.325, last_place)
  expect is_near(solved.image_position, 75.0) and is_near(solved.image_plane_position, 75.0)
}

test "a wide-open travel that leaves out the focus can't focus" {
  (least, most) = each((0.0, 39.0), (-1e20, 39.0), (40.0, 6e14))
  design = collimated_relay(least, most)
  expect_fault(design.resolve(wide), fault_at(:no_focus, id_of(design, "D"), :gap), ["B", "D"])
}

test "nearly parallel light has a second focus, far away" {
  // This was checked with exact fractions. Rounding leaves it only a few digits.
  expect is_near(collimated_relay(40.0, 1e20).resolve(wide).surfaces[4].gap, 9.379e14, 1e13)
}

test "followers whose moves cancel give no false focus far away" {
  var design = lens_of([
    surface("A", 0.03, 4.1, glass),
    surface("B", 0.013),
    surface("C", 0.05, 20.6, glass),
    surface("D"),
    surface("E", 0.03, 10.4, f2),
    surface("F", 0.02),
  ])
  design.set(object, :gap(:fixed(116.097264207)))
  f = id_of(design, "F")
  design.set(f, slides(0.0, each(200.0, 1e10, 1e20)))
  design.set(id_of(design, "B"), copies(f, -1.0, 84.2))
  design.set(id_of(design, "D"), holds(286.12829595219, id_of(design, "A")))
  expect_fault(design.resolve(wide), fault_at(:no_focus, f, :gap), ["B", "D", "F"])
}

test "widening a travel never changes its first focus, however nearly parallel the light" (
  seed: u64,
) {
  var rng = random.new(seed), design = Lens.new()
  error = each(1e-9, 1e-11, 1e-12, 3e-13, 1e-13, 3e-14, 0.0)
  for _ in 0..=rng.below(2) {
    add_collimated_pair(edit design, edit rng, error * (8.0 * rng.float() - 4.0))
  }

  (rows, planted) = link_gaps(edit design, edit rng)
  slider = design.entries(:shared)[rows[0]].id
  least = planted - 50.0
  focus = slid_to(design, slider, least, planted + 50.0).number()

  // If the lens is still sharp nearby, its position is a matter of rounding.
  if slid_to(design, slider, focus + 1e-6, focus + 1e-6) is :known(_) { return }

  for most in [1e10, 1e13, 1e14, 1e15, 1e16, 1e20, F64.max_value()] {
    expect is_near(slid_to(design, slider, least, most), focus, 1e-6)
  }
}

// A thin lens of focal length 10, in which Q's gap is what's left of a length from the object.
fn thin_lens(distance: F64, total: F64, least: F64, most: F64) -> Lens {
  var design = Lens.new()
  design.set(object, :gap(:fixed(distance)))
  _ = design.insert(image_plane, surface("P", 0.2, 0.0, glass))
  q = design.insert(image_plane, surface("Q"))
  r = design.insert(image_plane, surface("R"))
  design.set(q, holds(total, object, r))
  design.set(r, slides(least, most))
  design
}

test "a slide behind a held length focuses at either end of its travel" {
  solved = thin_lens(10010.0, 10010.3, 0.0, 9.71).resolve(wide)
  expect_gaps(solved, [("R", 9.71), ("Q", 0.3)])
  expect is_near(solved.image_position, 10.01) and is_near(solved.image_plane_position, 10.01)

  expect_gaps(thin_lens(10010.0, 10010.2, 9.81, 20.0).resolve(wide), [("R", 9.81)])
  expect_gaps(thin_lens(100010.0, 100010.2, 0.0, 9.801).resolve(wide), [("R", 9.801)])
}

test "a held length isn't frozen if the slide needs its tolerance to focus" {
  var design = thin_lens(10010.0, 10010.3, 0.0, 9.71)
  (q, r) = (id_of(design, "Q"), id_of(design, "R"))
  expect design.freeze(q, :gap) fails refusal and refusal == :moves_slide(wide)

  design.set(r, slides(0.0, 9.72))
  design.freeze(q, :gap)
  expect_gaps(design.resolve(wide), [("R", 9.71), ("Q", 0.3)])
}

test "a slide behind another's follower focuses at either end of its travel" {
  var design = thin_lens(100010.0, 100010.3, 0.0, 0.0)
  (q, r) = (id_of(design, "Q"), id_of(design, "R"))
  t = design.insert(image_plane, surface("T"))
  design.set(q, slides(9.403, 9.403, t))
  design.set(r, holds(100020.3, object, t))
  design.set(r, :material(:fixed(glass)))
  design.set(t, each(slides(0.0, 5.0), slides(-5.0, 0.0)))
  expect_gaps(design.resolve(wide), [("Q", 9.403), ("R", 0.897), ("T", 0.0)])
}

test "a real miss behind a held length can't focus" {
  design = thin_lens(10010.0, 10010.3, 0.0, each(9.7099, 9.71 - 1e-9))
  expect_fault(design.resolve(wide), fault_at(:no_focus, id_of(design, "R"), :gap), ["R"])
}

test "a focus is found at an end of the travel, however the values in front are given" (seed: u64) {
  var rng = random.new(seed), design = Lens.new()
  far = 10.0.pow(2.0 + 4.0 * rng.float())
  design.set(object, :gap(:fixed(far)))
  design.set(object, :curvature(:fixed(far / 100.0)))
  add_random_surfaces(edit design, edit rng, fewest: 2, longest_gap: 9.0)

  // The focus is found with typed values, which are then given as what's left of larger ones.
  typed = design.resolve(wide).surfaces
  slider = typed[typed.size - 1].id
  focus = slid_to(design, slider, -1e20, 1e20).number()
  for at in 1..typed.size - 1 {
    (row, source, scale) = (typed[at], typed[rng.below(at)], 4.0 * rng.float() - 2.0)
    match rng.below(4) {
      0 => design.set(
        row.id,
        holds(far + typed[at + 1].position.number(), object, typed[at + 1].id),
      )
      1 => {
        offset = row.gap.number() - scale * source.gap.number()
        design.set(row.id, copies(source.id, scale, offset))
      }
      2 => {
        offset = row.curvature.number() - scale * source.curvature.number()
        design.set(row.id, :curvature(:pickup(Pickup { source: source.id, scale, offset })))
      }
      else => {}
    }
  }

  for (least, most) in [(focus - 1e3, focus), (focus, focus), (focus, focus + 1e3)] {
    expect slid_to(design, slider, least, most) == :known(focus)
  }

  miss = 1e-3 * (1.0 + focus.abs())
  for (least, most) in [(-1e20, focus - miss), (focus + miss, 1e20)] {
    expect slid_to(design, slider, least, most) == :unresolved(fault_at(:no_focus, slider, :gap))
  }
}

test "a real miss can't focus, however many held lengths include each other" {
  var design = thin_lens(10010.0, 10010.3, 0.0, 0.0)
  r = id_of(design, "R")
  var last = id_of(design, "Q")
  for count in 1..=80 {
    added = design.insert(r, surface("{count}"))
    design.set(last, holds(10010.0 + 0.1 * F64(count), object, added))
    last = added
  }

  expect slid_to(design, r, 0.0, 2.01) == :known(2.01)
  expect slid_to(design, r, 2.01, 9.0) == :known(2.01)
  expect slid_to(design, r, 0.0, 2.01 - 1e-7) == :unresolved(fault_at(:no_focus, r, :gap))
}

test "two positions merge, however a gap in front is given" (step: u8) {
  var design = relay()
  gap = 0.1 * F64(step)
  q = id_of(design, "Q")
  (r, s) = (design.insert(image_plane, surface("R")), design.insert(image_plane, surface("S")))
  design.set(s, :gap(:fixed(1e7)))
  design.set(r, each(holds(1e7 + gap, r), copies(s, -1.0, 1e7 + gap)))
  design.set(q, copies(object, -1.0, 400.0 - gap))
  design.set(object, slides(0.0, 450.0, s))
  expect is_near(design.resolve(wide).surfaces[0].gap, 200.0, 1e-8)
}

test "with an extreme magnification, the best number may leave the image off its target" {
  var design = Lens.new()
  a = design.insert(image_plane, surface("A", 0.05, 0.0, glass))
  b = design.insert(image_plane, surface("B", 0.0, 100.0))
  c = design.insert(image_plane, surface("C", -0.02, 0.0, Material { name: "dense", index: 2.0 }))
  d = design.insert(image_plane, surface("D", -0.02))
  design.set(object, holds(10200.1, object))
  design.set(a, slides(0.0, 1e10))
  design.set(c, copies(a, -1.0))
  design.set(d, holds(450.0, b))
  solved = design.resolve(wide)
  expect_gaps(solved, [("A", 9709.857), ("object", 40.243)])
  expect is_near(solved.image_plane_position, 10159.857, last_place)
  expect is_near(solved.image_position, 10163.0, 0.5)

  bits = solved.surfaces[1].gap.number().bits()
  design.set(a, :gap(:fixed(F64.from_bits(each(bits - 1, bits + 1)))))
  expect defocus(design.resolve(wide)) > defocus(solved)
}

fn defocus(solved: Prescription) -> F64 {
  (solved.image_position.number() - solved.image_plane_position.number()).abs()
}
