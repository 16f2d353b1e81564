import /core/prescription { Prescription }
import /core/refusal { Refusal }
import /core/rules { Length, Material, Rule, Slide, Surface, SurfaceId, image_plane, object }
import /lens { Lens }
import ./samples { add_singlet, fault_at, is_near, surface, wide }

fn slides(least: F64, most: F64, target: SurfaceId = image_plane) -> Rule {
  :gap(:slide(Slide { target, least, most }))
}

fn holds(total: F64, from: SurfaceId, to: SurfaceId = image_plane) -> Rule {
  :gap(:length(Length { from, to, total }))
}

fn id_of(design: Lens, name: Str) -> SurfaceId {
  design.entries(:shared).first_where(entry => entry.name == name)?.id else panic("no such name")
}

// Three groups, of which the last slides in front of a sensor that stays put.
fn zoom_lens() -> Lens {
  var design = Lens.new()
  crown = Material { name: "crown", index: 1.5168 }
  for added in [
    surface("A", 0.016, 5.0, crown),
    surface("B", 0.0, 10.0),
    surface("C", -0.02, 2.0, Material { name: "flint", index: 1.62 }),
    surface("D", 0.02),
    surface("E", 0.012, 5.0, crown),
    surface("F", -0.04),
  ] {
    _ = design.insert(image_plane, added)
  }

  design.set(id_of(design, "D"), slides(0.0, 70.0))
  design.set(id_of(design, "F"), holds(135.0, id_of(design, "A")))
  design
}

// The numbers are rounded to four places.
fn expect_gaps(solved: Prescription, gaps: [(Str, F64)]) {
  expect solved.faults.is_empty()
  for (name, gap) in gaps {
    expect solved.surfaces.any(row => row.name == name and is_near(row.gap, gap, 5e-5))
  }
}

test "a slide with no followers focuses within its travel, or not at all" {
  var design = zoom_lens()
  d = id_of(design, "D")
  design.set(id_of(design, "F"), :gap(:fixed(55.0)))
  expect_gaps(design.resolve(wide), [("D", 50.2541)])

  design.set(d, each(slides(0.0, 50.254), slides(50.2542, 70.0)))
  expect design.resolve(wide).faults == [fault_at(:no_focus, d, :gap)]
}

test "the object can slide, but not to infinity" {
  var design = Lens.new()
  (_, back) = add_singlet(edit design, "A")
  design.set(object, slides(-F64.max_value(), F64.max_value()))
  design.set(back, :gap(:fixed(146.0)))
  expect_gaps(design.resolve(wide), [("object", 300.0)])

  design.set(back, :gap(:fixed(96.0)))
  expect design.resolve(wide).faults == [fault_at(:no_focus, object, :gap)]
}

test "a bad slide is refused, and changes nothing" {
  var design = zoom_lens()
  (d, before) = (id_of(design, "D"), design.entries(:zoom(wide)))
  (slide, reason) = each(
    (Slide { least: 70.0, most: 0.0 }, Refusal.backward_travel),
    (Slide { least: 0.0, most: F64.infinity() }, Refusal.bad_number),
    (Slide { least: -F64.infinity(), most: 0.0 }, Refusal.bad_number),
    (Slide { least: F64.nan(), most: 70.0 }, Refusal.bad_number),
    (Slide { least: 0.0, most: F64.nan() }, Refusal.bad_number),
    (Slide { target: d, least: 0.0, most: 70.0 }, Refusal.misplaced_rule),
  )
  added = Surface { ..surface("S"), gap: :slide(slide) }
  expect design.set(d, :gap(:slide(slide))) fails refusal and refusal == reason
  expect design.insert(id_of(design, "E"), added) fails other and other == reason
  expect design.entries(:zoom(wide)) == before
}

test "a flip takes a sliding thickness along, unless it would pass its target" {
  var design = Lens.new()
  (front, back) = add_singlet(edit design, "A")
  design.set(front, slides(1.0, 90.0))
  expect_gaps(design.resolve(wide), [("A front", 75.0)])

  design.flip(front, back)
  expect design.entries(:shared)[1].rule(:gap) == slides(1.0, 90.0)
  expect design.resolve(wide).faults == [fault_at(:no_focus, back, :gap)]

  design.set(back, slides(1.0, 90.0, front))
  expect design.flip(back, front) fails :breaks_solves(["A back"])
}
