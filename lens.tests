test "a lens that has given out its last ids refuses to give more" {
  last = Int.max_value() - 1
  var design = Lens { ..Lens.new(), next_surface: last, next_zoom: last }
  stop = Surface { name: "stop", curvature: :fixed(0.0), gap: :fixed(1.0), material: :fixed(air) }
  id = design.insert(image_plane, stop)
  zoom = design.add_zoom(design.zooms[0])
  expect design.insert(id, Surface { ..stop, name: "iris" }) fails :out_of_ids
  expect design.add_zoom(zoom) fails :out_of_ids
}

test "a serial becomes the id, unless the lens's ids have passed it" {
  var design = Lens.new()
  stop = Surface { name: "stop", curvature: :fixed(0.0), gap: :fixed(1.0), material: :fixed(air) }
  for (serial, number) in [(40, 40), (7, 41), (42, 42)] {
    expect design.insert(image_plane, Surface { ..stop, name: "{serial}" }, serial).number == number
    expect design.add_zoom(design.zooms[0], serial).number == number
  }

  expect design.insert(image_plane, stop, Int.max_value()) fails :out_of_ids
  expect design.add_zoom(design.zooms[0], Int.max_value()) fails :out_of_ids
}
