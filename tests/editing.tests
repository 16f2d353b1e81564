import /core/rules { Length, Material, Pickup, Rule, image_plane, object }
import /lens { Lens }
import ./helpers { expect_gaps, is_near, last_place, names, surface, wide }
import ./samples { add_doublet, add_singlet }

test "surfaces are inserted, renamed and removed" {
  var design = Lens.new()
  (front, back) = add_singlet(edit design, "A")
  stop = design.insert(front, surface("stop"))
  expect names(design) == ["object", "stop", "A front", "A back"]

  design.rename(stop, "iris")
  design.remove(front, back)
  expect names(design) == ["object", "iris"]
}

test "half of a doublet can be deleted alone" {
  var design = Lens.new()
  (front, _, back) = add_doublet(edit design)
  design.set(back, :gap(:focus(image_plane)))
  design.remove(front, front)
  solved = design.resolve(wide)
  expect_gaps(solved, [("C", -74.1087)])
  expect is_near(solved.focal_length, -72.322, last_place)
}

test "a renamed surface keeps a zoom setting's own gap" {
  var design = Lens.new()
  (front, _) = add_singlet(edit design, "A")
  design.set(front, :gap(:fixed(9.0)), :zoom(wide))
  design.rename(front, "crown")
  row = design.resolve(wide).surfaces[1]
  expect row.name == "crown" and row.gap == :known(9.0)
}

test "a deleted surface's id never finds another" {
  var design = Lens.new()
  (front, back) = add_singlet(edit design, "A")
  design.remove(front, back)
  _ = add_singlet(edit design, "A")
  expect design.rename(front, "B") fails :unknown_surface(_)
}

test "the object and the image plane stay at the ends" {
  var design = Lens.new()
  (front, back) = add_singlet(edit design, "A")
  expect design.insert(object, surface("early")) fails :end_of_table
  expect design.remove(object, front) fails :end_of_table
  expect design.remove(back, image_plane) fails :end_of_table
  expect design.set(image_plane, :gap(:fixed(1.0))) fails :end_of_table
  expect design.remove(back, front) fails :backward_range
}

test "each surface has a name of its own" {
  var design = Lens.new()
  (front, back) = add_singlet(edit design, "A")
  expect design.insert(front, surface(" ")) fails :blank_name
  expect design.insert(front, surface("A back")) fails :name_taken("A back")
  expect design.rename(front, "A back") fails :name_taken("A back")
  expect design.rename(back, "A back") succeeds
}

test "a number that isn't finite is refused" {
  var design = Lens.new()
  (front, _) = add_singlet(edit design, "A")
  bad = each(0.0 / 0.0, F64.infinity(), -F64.infinity())
  expect design.set(front, :curvature(:fixed(bad))) fails :bad_number
  expect design.set(front, :gap(:fixed(bad))) fails :bad_number
  expect design.insert(front, surface("B", curvature: bad)) fails :bad_number
  expect design.insert(front, surface("B", gap: bad)) fails :bad_number
}

test "each number in a rule is accepted just if it's usable" (drawn: F64) {
  var design = Lens.new()
  (front, back) = add_singlet(edit design, "A")
  number = each(drawn, 0.0 / 0.0, F64.infinity())
  pickup = each(Pickup { source: back, scale: number }, Pickup { source: back, offset: number })
  rule = each(
    Rule.curvature(:fixed(number)),
    Rule.curvature(:pickup(pickup)),
    Rule.gap(:fixed(number)),
    Rule.gap(:pickup(pickup)),
    Rule.gap(:length(Length { from: front, to: image_plane, total: number })),
    Rule.material(:fixed(Material { name: "odd", index: number })),
  )
  if number.is_finite() and (number > 0.0 or rule is not :material(_)) {
    expect design.set(front, rule) succeeds
  } else {
    expect design.set(front, rule) fails :bad_number
  }
}

test "a refractive index has to be positive and finite" {
  var design = Lens.new()
  material = Material { name: "odd", index: each(0.0, -1.5, 0.0 / 0.0, F64.infinity()) }
  expect design.set(object, :material(:fixed(material))) fails :bad_number
  expect design.insert(image_plane, surface("A", material: material)) fails :bad_number
}

test "only the object can be at infinity" {
  var design = Lens.new()
  (front, _) = add_singlet(edit design, "A")
  expect design.set(front, :gap(:infinite)) fails :misplaced_rule
  expect design.set(object, :gap(:infinite)) succeeds
}
