// Shorthands for writing rules, reading a lens back and checking what it shows.

import /core/prescription { Prescription }
import /core/rules {
  Column, Length, Material, Pickup, Rule, Slide, Surface, SurfaceId, air, image_plane,
}
import /core/values { Cause, CellId, Fault, Value }
import /core/zooms { Scope, ZoomId }
import /lens { Lens, first_zoom_id }

// The zoom setting that a new lens has.
pub const wide = ZoomId { number: first_zoom_id }

// The worked examples' numbers are rounded to four places.
pub const last_place = 5e-5

pub fn surface(
  name: Str,
  curvature: F64 = 0.0,
  gap: F64 = 0.0,
  material: Material = air,
) -> Surface {
  Surface { name, curvature: :fixed(curvature), gap: :fixed(gap), material: :fixed(material) }
}

pub fn slides(least: F64, most: F64, target: SurfaceId = image_plane) -> Rule {
  :gap(:slide(Slide { target, least, most }))
}

pub fn holds(total: F64, from: SurfaceId, to: SurfaceId = image_plane) -> Rule {
  :gap(:length(Length { from, to, total }))
}

pub fn copies(source: SurfaceId, scale: F64 = 1.0, offset: F64 = 0.0) -> Rule {
  :gap(:pickup(Pickup { source, scale, offset }))
}

pub fn lens_of(surfaces: [Surface]) -> Lens {
  var design = Lens.new()
  for added in surfaces { _ = design.insert(image_plane, added) }
  design
}

pub fn names(design: Lens) -> List<Text> { design.entries(:shared).map(entry => entry.name) }

pub fn id_of(design: Lens, name: Str) -> SurfaceId {
  design.entries(:shared).first_where(entry => entry.name == name)?.id else panic("no such name")
}

// The shared scope, and then each zoom setting's.
pub fn scopes_in(design: Lens) -> List<Scope> {
  [Scope.shared] + design.zoom_ids().map(zoom => Scope.zoom(zoom))
}

// The value of a gap, if it slid in this travel.
pub fn slid_to(design: Lens, id: SurfaceId, least: F64, most: F64) -> Value {
  var trial = copy design
  trial.set(id, slides(least, most))
  trial.resolve(wide).surfaces.first_where(row => row.id == id)?.gap else panic("no such surface")
}

pub fn is_near(value: Value, expected: F64, tolerance: F64 = 1e-9) -> Bool {
  value is :known(number) and (number - expected).abs() <= tolerance
}

pub fn fault_at(cause: Cause, id: SurfaceId, column: Column) -> Fault {
  Fault { cause, origin: CellId { surface: id, column } }
}

// The table has no fault, and these surfaces show these gaps, to four places.
pub fn expect_gaps(solved: Prescription, gaps: [(Str, F64)]) {
  expect solved.faults.is_empty()
  for (name, gap) in gaps {
    expect solved.surfaces.any(row => row.name == name and is_near(row.gap, gap, last_place))
  }
}

// The table has just this fault, and just these gaps show it.
pub fn expect_fault(solved: Prescription, fault: Fault, names: [Text]) {
  expect solved.faults == [fault]
  expect solved.surfaces.filter(row => row.gap == :unresolved(fault)).map(row => row.name) == names
}
