import /core/rules { Length, Pickup, image_plane, object }
import /lens { Lens }
import ./helpers { expect_gaps, is_near, last_place, names, surface, wide }
import ./samples { add_doublet, add_singlet, glass }

test "a flipped doublet has the same glass and power, the other way around" {
  var design = Lens.new()
  (front, _, back) = add_doublet(edit design)
  focal_length = design.resolve(wide).focal_length.number()
  design.flip(front, back)
  expect names(design) == ["object", "C", "B", "A"]

  solved = design.resolve(wide)
  rows = solved.surfaces[1..]
  expect rows.map(row => row.curvature) == [:known(0.01), :known(0.03), :known(-0.02)]
  expect rows.map(row => row.gap) == [:known(2.0), :known(6.0), :known(40.0)]
  expect rows.filter_map(row => row.material) == ["flint", "glass", "air"]
  expect is_near(solved.focal_length, focal_length)
}

test "half of a doublet can be flipped alone" {
  var design = Lens.new()
  (front, joint, back) = add_doublet(edit design)
  design.set(back, :gap(:focus(image_plane)))
  design.flip(front, joint)
  expect names(design) == ["object", "B", "A", "C"]

  solved = design.resolve(wide)
  rows = solved.surfaces[1..]
  expect rows.map(row => row.curvature) == [:known(0.03), :known(-0.02), :known(-0.01)]
  expect rows.map(row => row.index) == [:known(1.5), :known(1.7), :known(1.0)]
  expect_gaps(solved, [("B", 6.0), ("A", 2.0), ("C", 52.2792)])
  expect is_near(solved.focal_length, 56.4097, last_place)
}

test "a copy keeps its shape, whether it or its source is flipped" {
  var linked = Lens.new()
  (a_front, a_back) = add_singlet(edit linked, "A")
  (b_front, b_back) = add_singlet(edit linked, "B")
  var plain = copy linked
  linked.set(b_front, :curvature(:pickup(Pickup { source: a_front, scale: 0.5, offset: 0.01 })))
  linked.set(b_front, :gap(:pickup(Pickup { source: a_front })))
  linked.set(b_front, :material(:pickup(a_front)))
  linked.set(b_back, :gap(:pickup(Pickup { source: a_back })))

  (first, last) = each((a_front, a_back), (b_front, b_back), (a_front, b_back), (a_front, a_front))
  linked.flip(first, last)
  plain.flip(first, last)
  expect linked.resolve(wide) == plain.resolve(wide)
}

test "a zoom setting's own values turn with the element, and focus is solved again" {
  var design = Lens.new()
  (front, back) = add_singlet(edit design, "A")
  tele = design.add_zoom(wide)
  design.set(front, :gap(:fixed(9.0)), :zoom(tele))
  design.set(front, :curvature(:fixed(0.01)), :zoom(tele))
  design.set(back, :gap(:focus(image_plane)))
  design.flip(front, back)
  expect is_near(design.resolve(wide).image_plane_position, 6.0 + 100.0)
  expect is_near(design.resolve(tele).image_plane_position, 9.0 + 200.0)
}

test "a thickness that keeps focus is solved again, with its copies, and the rest is kept" {
  var design = Lens.new()
  front = design.insert(image_plane, surface("front", 0.02, 0.0, glass))
  back = design.insert(image_plane, surface("back", -0.01, 65.0))
  reticle = design.insert(image_plane, surface("reticle"))
  design.set(front, :gap(:focus(reticle)))
  design.set(reticle, :gap(:pickup(Pickup { source: front })))
  expect is_near(design.resolve(wide).surfaces[1].gap, 50.0 / 9.0)

  design.flip(front, back)
  rows = design.resolve(wide).surfaces
  expect is_near(rows[1].gap, 150.0 / 7.0) and rows[3].gap == rows[1].gap
  expect rows[1].curvature == :known(0.01) and rows[2].curvature == :known(-0.02)
  expect rows[1].material == "glass" and rows[2].gap == :known(65.0)
}

test "a length from an element's face, or within the element, covers the same gaps" {
  var design = Lens.new()
  (front, joint, back) = add_doublet(edit design)
  design.set(back, :gap(:length(Length { from: front, to: image_plane, total: 50.0 })))
  design.set(joint, :gap(:length(Length { from: joint, to: back, total: 3.0 })))
  design.flip(front, back)
  gaps = design.resolve(wide).surfaces[1..].map(row => row.gap)
  expect gaps == [:known(3.0), :known(6.0), :known(41.0)]
}

test "a length from an inner surface stays with that surface" {
  var design = Lens.new()
  (front, joint, back) = add_doublet(edit design)
  design.set(back, :gap(:length(Length { from: joint, to: image_plane, total: 50.0 })))
  design.flip(front, back)
  solved = design.resolve(wide)
  expect solved.surfaces[2].position == :known(2.0) and solved.image_plane_position == :known(52.0)
}

test "a flip that would put a solved gap beyond its target is refused" {
  var design = Lens.new()
  (front, joint, back) = add_doublet(edit design)
  length = Length { from: object, to: joint, total: 50.0 }
  design.set(front, :gap(each(:length(length), :focus(joint))), :zoom(wide))
  expect design.flip(front, back) fails :breaks_solves(["A"])
  expect design.flip(object, back) fails :end_of_table
  expect design.flip(back, front) fails :backward_range
}
