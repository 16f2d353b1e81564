import /core/rules { GapRule, Length, Material, Pickup, Rule, Slide, Surface, image_plane, object }
import /lens { Lens }
import ./helpers { expect_gaps, fault_at, id_of, is_near, surface, wide }
import ./samples { add_singlet, glass, pair }

test "a held length stays the same across zoom settings and insertions" {
  var design = Lens.new()
  (a_front, a_back) = add_singlet(edit design, "A")
  (b_front, b_back) = add_singlet(edit design, "B")
  tele = design.add_zoom(wide)
  design.set(a_back, :gap(:length(Length { from: a_front, to: image_plane, total: 100.0 })))
  design.set(b_back, :gap(:fixed(70.0)), :zoom(tele))
  expect design.resolve(wide).surfaces[2].gap == :known(38.0)
  expect design.resolve(tele).surfaces[2].gap == :known(18.0)

  _ = design.insert(b_front, surface("stop", gap: 20.0))
  expect design.resolve(each(wide, tele)).image_plane_position == :known(100.0)
  expect design.resolve(tele).surfaces[2].gap == :known(-2.0)
}

test "focus is kept as the object moves, and as a cover glass goes in" {
  var design = Lens.new()
  (_, back) = add_singlet(edit design, "A")
  near = design.add_zoom(wide)
  design.set(back, :gap(:focus(image_plane)))
  design.set(object, :gap(:fixed(200.0)), :zoom(near))
  expect is_near(design.resolve(wide).surfaces[2].gap, 96.0)
  expect is_near(design.resolve(near).surfaces[2].gap, 196.0)

  _ = design.insert(image_plane, surface("cover front", 0.0, 3.0, glass))
  _ = design.insert(image_plane, surface("cover back", 0.0, 1.0))
  solved = design.resolve(wide)
  expect is_near(solved.surfaces[2].gap, 93.0)
  expect is_near(solved.image_position, 103.0) and is_near(solved.image_plane_position, 103.0)
}

test "a relay focuses on a reticle, and then on the image plane" {
  var design = Lens.new()
  (_, objective) = add_singlet(edit design, "objective")
  reticle = design.insert(image_plane, surface("reticle"))
  (_, relay_back) = add_singlet(edit design, "relay")
  design.set(relay_back, :gap(:fixed(196.0)))
  design.set(objective, :gap(:focus(reticle)))
  design.set(reticle, :gap(:focus(image_plane)))
  solved = design.resolve(wide)
  expect is_near(solved.surfaces[2].gap, 96.0) and is_near(solved.surfaces[3].gap, 200.0)
  expect design.remove(reticle, reticle) fails :in_use(["objective back"])
}

test "the object distance can be solved for focus, even at infinity" {
  var design = Lens.new()
  (_, back) = add_singlet(edit design, "A")
  design.set(object, :gap(:focus(image_plane)))
  design.set(back, :gap(:fixed(146.0)))
  expect is_near(design.resolve(wide).surfaces[0].gap, 300.0)

  design.set(back, :gap(:fixed(96.0)))
  expect design.resolve(wide).surfaces[0].gap == :infinite
}

test "a gap in parallel light can't keep focus, and loses its number" {
  var design = Lens.new()
  (_, back) = add_singlet(edit design, "A")
  design.set(back, :gap(:focus(image_plane)))
  expect is_near(design.resolve(wide).surfaces[2].gap, 96.0)

  design.set(object, :gap(:fixed(100.0)))
  solved = design.resolve(wide)
  expect solved.faults == [fault_at(:no_focus, back, :gap)]
  expect solved.surfaces[2].gap is :unresolved(_) and solved.image_plane_position is :unresolved(_)
  expect solved.image_position == :infinite and is_near(solved.focal_length, 100.0)
}

test "a gap can't keep focus if the lens behind it needs parallel light" {
  var design = Lens.new()
  (_, a_back) = add_singlet(edit design, "A")
  (_, b_back) = add_singlet(edit design, "B")
  design.set(b_back, :gap(:fixed(96.0)))
  design.set(a_back, :gap(:focus(image_plane)))
  expect design.resolve(wide).faults == [fault_at(:no_focus, a_back, :gap)]
}

test "a gap that a focus solve depends on can't depend on that solve" {
  var design = Lens.new()
  (front, back) = add_singlet(edit design, "A")
  design.set(back, :gap(:focus(image_plane)))
  length = Length { from: front, to: image_plane, total: 100.0 }
  design.set(
    front,
    :gap(each(:length(length), :pickup(Pickup { source: back }), :focus(image_plane))),
  )
  expect design.resolve(wide).faults
    == [fault_at(:circular, front, :gap), fault_at(:circular, back, :gap)]
}

test "a length can be held from the object, unless that's at infinity" {
  var design = Lens.new()
  (_, back) = add_singlet(edit design, "A")
  design.set(back, :gap(:length(Length { from: object, to: image_plane, total: 400.0 })))
  expect design.resolve(wide).faults == [fault_at(:out_of_range, back, :gap)]

  design.set(object, :gap(:fixed(150.0)))
  expect design.resolve(wide).surfaces[2].gap == :known(244.0)
}

test "a held length relies on its ends, and not on what's between them" {
  var design = Lens.new()
  (a_front, a_back) = add_singlet(edit design, "A")
  (b_front, b_back) = add_singlet(edit design, "B")
  design.set(a_back, :gap(:length(Length { from: a_front, to: b_back, total: 30.0 })))
  end = each(a_front, b_back)
  expect design.remove(end, end) fails :in_use(["A back"])

  design.remove(b_front, b_front)
  expect design.resolve(wide).surfaces[2].gap == :known(24.0)
}

test "a focus solve is deleted with its surface, and leaves no fault" {
  var design = pair()
  expect_gaps(design.resolve(wide), [("D", 53.0725)])

  design.remove(id_of(design, "C"), id_of(design, "D"))
  solved = design.resolve(wide)
  expect_gaps(solved, [("B", 20.0)])
  expect is_near(solved.image_plane_position, 26.0) and is_near(solved.image_position, 102.0)
}

test "a solved gap has to lie inside its length, or in front of its focus" {
  var design = Lens.new()
  (front, back) = add_singlet(edit design, "A")
  ids = [object, front, back, image_plane]
  (from, to) = (each(0..4), each(0..4))
  length = Length { from: ids[from], to: ids[to], total: 9.0 }
  (rule, is_allowed) = each(
    (GapRule.length(length), from <= 1 < to),
    (GapRule.focus(ids[to]), 1 < to),
    (GapRule.slide(Slide { target: ids[to], least: 0.0, most: 9.0 }), 1 < to),
  )
  between = Surface { ..surface("between"), gap: rule }
  if is_allowed {
    expect design.set(front, :gap(rule)) succeeds
    expect design.insert(back, between) succeeds
  } else {
    expect design.set(front, :gap(rule)) fails :misplaced_rule
    expect design.insert(back, between) fails :misplaced_rule
  }
}

test "extreme numbers give an answer or a listed fault" (curvature: F64, gap: F64, index: F64) {
  var design = Lens.new()
  (a_front, a_back) = add_singlet(edit design, "A")
  (b_front, _) = add_singlet(edit design, "B")
  design.set(a_back, :gap(:focus(image_plane)))
  changed = each(object, a_front, b_front)
  for rule in [
    Rule.curvature(:fixed(curvature)),
    :gap(:fixed(gap)),
    :material(:fixed(Material { name: "odd", index })),
  ] {
    design.set(changed, rule) catch :bad_number {}
  }

  solved = design.resolve(wide)
  for value in [solved.surfaces[2].gap, solved.focal_length, solved.image_position] {
    if value is :unresolved(fault) { expect solved.faults.has(fault) }
  }
}
