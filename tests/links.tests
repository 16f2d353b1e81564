import /core/rules { Pickup, Rule, Surface, SurfaceId, image_plane, object }
import /lens { Lens }
import ./helpers { expect_gaps, fault_at, id_of, is_near, last_place, names, surface, wide }
import ./samples { add_doublet, add_singlet, flint, pair }

test "copies stay current, even if they come before their source" {
  var design = Lens.new()
  (a, _) = add_singlet(edit design, "A")
  (b, _) = add_singlet(edit design, "B")
  design.set(a, :curvature(:pickup(Pickup { source: b, scale: -1.0 })))
  design.set(a, :gap(:pickup(Pickup { source: b, scale: 2.0, offset: 1.0 })))
  design.set(a, :material(:pickup(b)))

  design.set(b, :curvature(:fixed(0.03)))
  design.set(b, :gap(:fixed(4.0)))
  design.set(b, :material(:fixed(flint)))
  row = design.resolve(wide).surfaces[1]
  expect row.curvature == :known(-0.03) and row.gap == :known(9.0)
  expect row.material == "flint" and row.index == :known(1.7)
}

test "a shared link copies from within each zoom setting" {
  var design = Lens.new()
  (front, back) = add_singlet(edit design, "A")
  tele = design.add_zoom(wide)
  design.set(back, :gap(:pickup(Pickup { source: front })))
  design.set(front, :gap(:fixed(8.0)), :zoom(tele))
  expect design.resolve(wide).surfaces[2].gap == :known(6.0)
  expect design.resolve(tele).surfaces[2].gap == :known(8.0)
}

test "a link follows its surface through insertions and removals" {
  var design = Lens.new()
  (front, back) = add_singlet(edit design, "A")
  design.set(back, :curvature(:pickup(Pickup { source: front })))
  early = design.insert(front, surface("early", 0.5))
  _ = design.insert(back, surface("between", 0.7))
  expect design.resolve(wide).surfaces[4].curvature == :known(0.02)

  design.remove(early, early)
  expect design.resolve(wide).surfaces[3].curvature == :known(0.02)
}

test "deleting a source is refused with the names of all that rely on it, in any zoom setting" {
  var design = Lens.new()
  (a_front, a_back) = add_singlet(edit design, "A")
  (b_front, b_back) = add_singlet(edit design, "B")
  tele = design.add_zoom(wide)
  design.set(b_back, :curvature(:pickup(Pickup { source: a_back })), :zoom(tele))
  design.set(a_front, :gap(:pickup(Pickup { source: a_back })))
  design.set(a_front, :material(:pickup(a_back)))
  expect design.remove(a_back, b_front) fails :in_use(["A front", "B back"])

  // Links among the surfaces that go don't stand in the way.
  expect design.remove(a_front, a_back) fails :in_use(["B back"])
  design.remove_zoom(tele)
  design.remove(a_front, a_back)
  expect names(design) == ["object", "B front", "B back"]
}

test "a shared copy that no setting uses still relies on its source, until it's frozen" {
  var design = pair()
  (a, b, c) = (id_of(design, "A"), id_of(design, "B"), id_of(design, "C"))
  design.set(c, :curvature(:pickup(Pickup { source: a, scale: 0.5 })))
  design.set(c, :curvature(:fixed(0.01)), :zoom(wide))
  expect design.remove(a, b) fails :in_use(["C"])

  design.freeze(c, :curvature)
  design.remove(a, b)
  expect_gaps(design.resolve(wide), [("D", 198.0)])
}

test "a link needs a source with a row, and finite numbers" {
  var design = Lens.new()
  (front, back) = add_singlet(edit design, "A")
  missing = SurfaceId { number: 99 }
  expect design.set(back, :material(:pickup(missing))) fails :unknown_surface(_)
  expect design.insert(back, Surface {
    ..surface("B"),
    material: :pickup(missing),
  }) fails :unknown_surface(_)

  expect design.set(back, :gap(:pickup(Pickup { source: image_plane }))) fails :misplaced_rule

  pickup = each(
    Pickup { source: front, scale: 0.0 / 0.0 },
    Pickup { source: front, offset: F64.infinity() },
  )
  expect design.set(
    back,
    each(Rule.gap(:pickup(pickup)), Rule.curvature(:pickup(pickup))),
  ) fails :bad_number
}

test "a circle is reported, spoils only what depends on it, and can be mended" {
  var design = Lens.new()
  (front, back) = add_singlet(edit design, "A")
  (follower, _) = add_singlet(edit design, "B")
  design.set(back, :curvature(:pickup(Pickup { source: front })))
  design.set(follower, :curvature(:pickup(Pickup { source: back })))
  before = design.resolve(wide)

  design.set(front, :curvature(:pickup(Pickup { source: back })))
  solved = design.resolve(wide)
  expect solved.faults
    == [fault_at(:circular, front, :curvature), fault_at(:circular, back, :curvature)]
  expect solved.surfaces[3].curvature == :unresolved(fault_at(:circular, back, :curvature))
  expect solved.focal_length is :unresolved(_) and solved.image_position is :unresolved(_)
  expect solved.image_plane_position == :known(112.0)

  design.set(front, :curvature(:fixed(0.02)))
  expect design.resolve(wide) == before and before.faults.is_empty()
}

test "a circle at the object's curvature spoils nothing else" {
  var design = Lens.new()
  (_, _, back) = add_doublet(edit design)
  design.set(back, :gap(:focus(image_plane)))
  design.set(object, :curvature(:pickup(Pickup { source: object })))
  solved = design.resolve(wide)
  expect solved.faults == [fault_at(:circular, object, :curvature)]
  expect is_near(solved.surfaces[3].gap, 87.4146, last_place)
  expect is_near(solved.focal_length, 91.5325, last_place)
}

test "a material that copies itself has no name or index" {
  var design = Lens.new()
  (front, _) = add_singlet(edit design, "A")
  tele = design.add_zoom(wide)
  design.set(front, :material(:pickup(front)), :zoom(tele))
  row = design.resolve(tele).surfaces[1]
  expect row.material is none and row.index == :unresolved(fault_at(:circular, front, :material))
  expect design.resolve(wide).faults.is_empty()
}

test "a copy that overflows, or copies an infinite gap, is reported" {
  var design = Lens.new()
  (front, back) = add_singlet(edit design, "A")
  design.set(back, :gap(:pickup(Pickup { source: each(front, object), scale: 1e308 })))
  solved = design.resolve(wide)
  expect solved.faults == [fault_at(:out_of_range, back, :gap)]
  expect solved.image_plane_position is :unresolved(_) and is_near(solved.focal_length, 100.0)
}
