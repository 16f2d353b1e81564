// A slide's basic rules. See also wide_travels.tests and tolerances.tests.

import random
import /core/refusal { Refusal }
import /core/rules { Rule, Slide, Surface, image_plane, object }
import /lens { Lens }
import ./helpers {
  copies, expect_fault, expect_gaps, fault_at, holds, id_of, is_near, last_place, lens_of, slides,
  surface, wide,
}
import ./oracle { expect_resolved }
import ./samples { add_linked_lens, add_singlet, bk7, camera, glass, relay, zoom_lens }

fn expect_circular(design: Lens, names: [Str]) {
  expect design.resolve(wide).faults
    == names.map(name => fault_at(:circular, id_of(design, name), :gap))
}

test "a slide with no followers focuses within its travel, or not at all" {
  var design = zoom_lens()
  d = id_of(design, "D")
  design.set(id_of(design, "F"), :gap(:fixed(55.0)))
  expect_gaps(design.resolve(wide), [("D", 50.2541)])

  design.set(d, each(slides(0.0, 50.254), slides(50.2542, 70.0)))
  expect design.resolve(wide).faults == [fault_at(:no_focus, d, :gap)]
}

test "the object can slide, but not to infinity" {
  var design = Lens.new()
  (_, back) = add_singlet(edit design, "A")
  design.set(object, slides(-F64.max_value(), F64.max_value()))
  design.set(back, :gap(:fixed(146.0)))
  expect_gaps(design.resolve(wide), [("object", 300.0)])

  design.set(back, :gap(:fixed(96.0)))
  expect design.resolve(wide).faults == [fault_at(:no_focus, object, :gap)]
}

test "a bad slide is refused, and changes nothing" {
  var design = zoom_lens()
  (d, before) = (id_of(design, "D"), design.entries(:zoom(wide)))
  (slide, reason) = each(
    (Slide { least: 70.0, most: 0.0 }, Refusal.backward_travel),
    (Slide { least: 0.0, most: F64.infinity() }, Refusal.bad_number),
    (Slide { least: -F64.infinity(), most: 0.0 }, Refusal.bad_number),
    (Slide { least: F64.nan(), most: 70.0 }, Refusal.bad_number),
    (Slide { least: 0.0, most: F64.nan() }, Refusal.bad_number),
    (Slide { target: d, least: 0.0, most: 70.0 }, Refusal.misplaced_rule),
  )
  added = Surface { ..surface("S"), gap: :slide(slide) }
  expect design.set(d, :gap(:slide(slide))) fails refusal and refusal == reason
  expect design.insert(id_of(design, "E"), added) fails other and other == reason
  expect design.entries(:zoom(wide)) == before
}

test "an infinite travel is refused as backward if it is, and otherwise as a bad number" {
  var design = camera(F64.infinity())
  s = id_of(design, "S")
  expect design.set(s, slides(F64.infinity(), 0.0)) fails :backward_travel
  expect design.set(s, slides(0.0, -F64.infinity())) fails :backward_travel
  expect design.set(s, slides(F64.infinity(), F64.infinity())) fails :bad_number
  expect design.entries(:zoom(wide))[1].rule(:gap) == slides(0.0, 2.0)
}

test "a flip takes a sliding thickness along, unless it would pass its target" {
  var design = Lens.new()
  (front, back) = add_singlet(edit design, "A")
  design.set(front, slides(1.0, 90.0))
  expect_gaps(design.resolve(wide), [("A front", 75.0)])

  design.flip(front, back)
  expect design.entries(:shared)[1].rule(:gap) == slides(1.0, 90.0)
  expect design.resolve(wide).faults == [fault_at(:no_focus, back, :gap)]

  design.set(back, slides(1.0, 90.0, front))
  expect design.flip(back, front) fails :breaks_solves(["A back"])
}

test "a zoom keeps its image on the sensor, each setting by its own rules" {
  var design = zoom_lens()
  (b, d) = (id_of(design, "B"), id_of(design, "D"))
  middle = design.add_zoom(wide)
  tele = design.add_zoom(wide)
  design.set(b, :gap(:fixed(30.0)), :zoom(middle))
  design.set(b, :gap(:fixed(50.0)), :zoom(tele))
  for (zoom, slid, rest, focal_length) in [
    (wide, 59.9524, 53.0476, 30.5919),
    (middle, 37.3626, 55.6374, 50.6586),
    (tele, 18.8584, 54.1416, 81.0794),
  ] {
    solved = design.resolve(zoom)
    expect_gaps(solved, [("D", slid), ("F", rest)])
    expect is_near(solved.focal_length, focal_length, last_place)
    expect is_near(solved.image_position, 135.0) and is_near(solved.image_plane_position, 135.0)
  }

  before = design.resolve(wide)
  design.set(object, :gap(:fixed(1000.0)), :zoom(middle))
  design.set(d, slides(20.0, 70.0), :zoom(tele))
  expect design.resolve(wide) == before
  expect_gaps(design.resolve(middle), [("D", 33.7371), ("F", 59.2629)])
  expect_fault(design.resolve(tele), fault_at(:no_focus, d, :gap), ["D", "F"])
  expect design.resolve(tele).focal_length is :unresolved(_)
}

test "the travel chooses between a relay's two positions" {
  var design = relay()
  for (least, most, gap) in [
    (0.0, 450.0, 150.0),
    (200.0, 450.0, 300.0),
    (200.0, 300.0, 300.0),
    (150.0, 150.0, 150.0),
  ] {
    design.set(object, slides(least, most))
    expect_gaps(design.resolve(wide), [("object", gap), ("Q", 450.0 - gap)])
  }

  design.set(object, slides(160.0, 290.0))
  expect_fault(design.resolve(wide), fault_at(:no_focus, object, :gap), ["object", "Q"])
}

test "a thick lens has two positions too, in which its gaps change places" {
  var design = lens_of([surface("front", 0.01, 5.0, bk7), surface("back", -0.01)])
  design.set(id_of(design, "back"), holds(450.0, object))
  design.set(object, slides(0.0, 450.0))
  expect_gaps(design.resolve(wide), [("object", 141.8709), ("back", 303.1291)])

  design.set(object, slides(200.0, 450.0))
  expect_gaps(design.resolve(wide), [("object", 303.1291), ("back", 141.8709)])
}

test "a relay focuses at life size, but in no shorter length" {
  expect_gaps(relay(400.0).resolve(wide), [("object", 200.0), ("Q", 200.0)])

  solved = relay(399.0).resolve(wide)
  expect_fault(solved, fault_at(:no_focus, object, :gap), ["object", "Q"])
  expect is_near(solved.focal_length, 100.0)
}

test "a slide keeps focus as a filter comes and goes, and its group is flipped" {
  var design = zoom_lens()
  g = design.insert(image_plane, surface("G", 0.0, 3.0, glass))
  h = design.insert(image_plane, surface("H", 0.0, 2.0))
  expect_gaps(design.resolve(wide), [("D", 58.73), ("F", 49.27)])

  design.remove(g, h)
  expect_gaps(design.resolve(wide), [("D", 59.9524), ("F", 53.0476)])

  design.flip(id_of(design, "E"), id_of(design, "F"))
  expect_gaps(design.resolve(wide), [("D", 61.7558), ("E", 51.2442)])
}

test "three followers move with a slide, but four are circular" {
  var design = zoom_lens()
  d = id_of(design, "D")
  stop = design.insert(id_of(design, "E"), surface("S"))
  design.set(stop, copies(d, 2.0))
  design.set(id_of(design, "B"), copies(d, -1.0, 40.0))
  expect_gaps(design.resolve(wide), [
    ("B", 26.1194),
    ("D", 13.8806),
    ("S", 27.7612),
    ("F", 55.2388),
  ])

  design.set(object, copies(d, offset: 1000.0))
  expect_circular(design, ["object", "B", "D", "S", "F"])
}

test "a circle with a focus solve, a second slide or a circle of its own is circular" {
  var design = zoom_lens()
  (b, d, f) = (id_of(design, "B"), id_of(design, "D"), id_of(design, "F"))
  (changed, rule) = each(
    (f, Rule.gap(:focus(image_plane))),
    (d, Rule.gap(:focus(image_plane))),
    (f, slides(0.0, 70.0)),
    (b, copies(f, 0.1)),
  )
  design.set(changed, rule)
  if changed == b {
    expect_circular(design, ["B", "D", "F"])
  } else {
    expect_circular(design, ["D", "F"])
  }
}

test "a slide relies on its target" {
  var design = zoom_lens()
  r = design.insert(image_plane, surface("R"))
  design.set(id_of(design, "D"), slides(0.0, 70.0, r))
  expect_gaps(design.resolve(wide), [("D", 59.9524)])
  expect design.remove(r, r) fails :in_use(["D"])
}

test "slides in separate circles are each solved, and the first's fault reaches the second" {
  var design = relay()
  r = design.insert(image_plane, surface("R"))
  _ = design.insert(image_plane, surface("T", 0.01, 0.0, glass))
  u = design.insert(image_plane, surface("U", -0.01))
  design.set(object, slides(0.0, 450.0, r))
  design.set(id_of(design, "Q"), holds(450.0, object, r))
  design.set(r, slides(200.0, 450.0))
  design.set(u, holds(900.0, object))
  expect_gaps(design.resolve(wide), [("object", 150.0), ("Q", 300.0), ("R", 300.0), ("U", 150.0)])

  design.set(object, slides(0.0, 100.0, r))
  expect_fault(design.resolve(wide), fault_at(:no_focus, object, :gap), ["object", "Q", "R", "U"])
}

test "a flat plate in a held length focuses at the least of its travel, or nowhere" {
  var design = Lens.new()
  (front, back) = add_singlet(edit design, "A")
  _ = design.insert(image_plane, surface("G", 0.0, 3.0, glass))
  h = design.insert(image_plane, surface("H"))
  design.set(back, slides(100.0, each(120.0, F64.max_value())))
  design.set(h, holds(103.0, front))
  expect_gaps(design.resolve(wide), [("A back", 100.0), ("H", -6.0)])

  design.set(h, holds(103.000001, front))
  expect_fault(design.resolve(wide), fault_at(:no_focus, back, :gap), ["A back", "H"])
}

test "a fault that only a follower needs spoils the whole circle" {
  var design = zoom_lens()
  r = design.insert(image_plane, surface("R"))
  design.set(id_of(design, "D"), slides(0.0, each(1.0, 70.0), r))
  design.set(r, copies(r))
  expect_fault(design.resolve(wide), fault_at(:circular, r, :gap), ["D", "F", "R"])
}

test "a follower that's out of range at every position is the cell to mend" {
  var design = zoom_lens()
  (d, f) = (id_of(design, "D"), id_of(design, "F"))
  design.set(d, slides(10.0, 70.0))
  design.set(id_of(design, "B"), copies(d))
  design.set(f, each(holds(135.0, object), copies(d, 1e308), copies(d, -1e308)))
  expect_fault(design.resolve(wide), fault_at(:out_of_range, f, :gap), ["B", "D", "F"])
}

test "a follower that's out of range at some positions rules out just those" {
  var design = relay()
  q = id_of(design, "Q")
  r = design.insert(image_plane, surface("R"))
  design.set(r, copies(object, 1e306))
  design.set(q, copies(r, -1e-306, 450.0))
  design.set(object, slides(-1000.0, 1000.0, r))
  expect_gaps(design.resolve(wide), [("object", 150.0), ("Q", 300.0)])

  design.set(object, slides(160.0, 1000.0, r))
  expect_fault(design.resolve(wide), fault_at(:no_focus, object, :gap), ["object", "Q", "R"])
}

test "narrowing the travel goes through each focus of a random lens in turn" (seed: u64) {
  var rng = random.new(seed), design = Lens.new()
  (rows, planted) = add_linked_lens(edit design, edit rng)
  (ids, slider, followers) =
    (design.entries(:shared).map(entry => entry.id), rows[0], rows.size - 1)
  most = planted + each(0.0, 500.0)
  var least = planted - each(0.0, 500.0), found = List<F64>()
  while least <= most {
    design.set(ids[slider], slides(least, most))
    solved = design.resolve(wide)
    expect_resolved(design.entries(:shared), solved)
    :known(position) = solved.surfaces[slider].gap else break

    // In nearly parallel light, the last focus may still be within the tolerance of the new least.
    if found.is_empty() or position != least { found.push(position) }
    expect found.size <= followers + 1
    least = position + 1e-6 * (1.0 + position.abs())
  }

  expect found.any(position => position.is_near(planted, 1e-6 * (1.0 + planted.abs())))
}

test "extreme numbers give a whole circle numbers or one fault" (
  a: F64,
  b: F64,
  scale: F64,
  total: F64,
) {
  if not [a, b, scale, total].all(number => number.is_finite()) { return }

  var design = relay(each(450.0, total))
  design.set(object, slides(min(a, b), max(a, b)))
  design.set(id_of(design, "P"), copies(object, each(0.0, scale)))
  solved = design.resolve(wide)
  if solved.surfaces[0].gap is :unresolved(fault) {
    expect_fault(solved, fault, ["object", "P", "Q"])
  } else {
    expect min(a, b) <= solved.surfaces[0].gap.number() <= max(a, b)
    expect solved.surfaces.all(row => row.gap is :known(_))
  }
}
