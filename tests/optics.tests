import /core/rules { image_plane, object }
import /core/values { Fault }
import /lens { Lens }
import ./helpers { is_near, surface, wide }
import ./samples { add_singlet, glass }

test "a singlet's focal length and positions" {
  var design = Lens.new()
  _ = add_singlet(edit design, "A")
  solved = design.resolve(wide)
  expect is_near(solved.focal_length, 100.0) and is_near(solved.image_position, 102.0)
  expect solved.surfaces.map(row => row.position) == [:infinite, :known(0.0), :known(6.0)]
  expect solved.image_plane_position == :known(56.0)
  expect solved.surfaces[1].material == "glass" and solved.surfaces[1].index == :known(1.5)
}

test "a thick lens follows the lensmaker's equation" {
  (front, back) = (each(0.03, -0.01), each(0.02, 0.0, -0.04))
  var design = Lens.new()
  _ = design.insert(image_plane, surface("front", front, 8.0, glass))
  _ = design.insert(image_plane, surface("back", back))
  power = 0.5 * (front - back + 0.5 * 8.0 * front * back / 1.5)
  expect is_near(design.resolve(wide).focal_length, 1.0 / power)
}

test "a near object's image follows Newton's equation" {
  var design = Lens.new()
  _ = add_singlet(edit design, "A")
  distance = each(0.0, 50.0, 200.0, 1e3, 1e15)
  design.set(object, :gap(:fixed(distance)))
  solved = design.resolve(wide)
  expect is_near(solved.image_position, 102.0 + 100.0 * 100.0 / (distance - 100.0))
  expect is_near(solved.focal_length, 100.0) and is_near(solved.surfaces[0].position, -distance)
}

test "an object or an image may be inside glass" {
  var eye = Lens.new()
  _ = eye.insert(image_plane, surface("cornea", 0.02, 1.0, glass))
  solved = eye.resolve(wide)
  expect is_near(solved.focal_length, 100.0) and is_near(solved.image_position, 150.0)

  var block = Lens.new()
  block.set(object, :material(:fixed(glass)))
  block.set(object, :gap(:fixed(30.0)))
  _ = block.insert(image_plane, surface("face"))
  expect is_near(block.resolve(wide).image_position, -20.0)
}

test "a telescope has no focal length or image, in spite of rounding" {
  curvature = each(0.013, 0.07, 0.31, -0.09)
  var design = Lens.new()
  (_, objective) = add_singlet(edit design, "objective")
  (eyepiece, _) = add_singlet(edit design, "eyepiece")
  design.set(eyepiece, :curvature(:fixed(curvature)))
  design.set(objective, :gap(:fixed(96.0 + 2.0 / curvature)))
  solved = design.resolve(wide)
  expect solved.focal_length == :infinite and solved.image_position == :infinite

  design.set(objective, :gap(:fixed(96.000001 + 2.0 / curvature)))
  expect design.resolve(wide).focal_length is :known(_)
}

test "with no surfaces, the object is its own image" {
  var design = Lens.new()
  expect design.resolve(wide).focal_length == :infinite
    and design.resolve(wide).image_position == :infinite
  design.set(object, :gap(:fixed(5.0)))
  expect design.resolve(wide).image_position == :known(-5.0)
}

test "a result that overflows is reported" {
  var design = Lens.new()
  _ = design.insert(image_plane, surface("front", 1e300, 1e308, glass))
  _ = design.insert(image_plane, surface("back", 1e300, 1e308))
  solved = design.resolve(wide)
  expect solved.faults == [Fault { cause: :out_of_range, origin: none }]
  for value in [solved.focal_length, solved.image_position, solved.image_plane_position] {
    expect value == :unresolved(solved.faults[0])
  }
}
