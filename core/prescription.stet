// What the caller gets back to draw and optimize: a table with every rule replaced by its value.

import ./paraxial
import ./rules { Entry, SurfaceId }
import ./solver
import ./values { Sheet, Value }

pub data ResolvedSurface {
  id: SurfaceId,
  name: Text,
  curvature: Value,
  gap: Value,
  // The material's name, which is none if its index is unresolved.
  material: Text?,
  index: Value,
  position: Value,
}

// Positions are measured along the axis, from the first surface after the object.
pub data Prescription {
  // The object comes first.
  surfaces: List<ResolvedSurface>,
  // 1 / power, or `infinite` if the lens has no power.
  focal_length: Value,
  // Where the object's image really forms, or `infinite` if the light leaves parallel.
  image_position: Value,
  // Where the last gap ends. The lens is in focus if this equals `image_position`.
  image_plane_position: Value,
}

pub fn Prescription.of(entries: [Entry]) -> Prescription {
  sheet = solver.solve(entries)
  positions = positions_in(sheet)
  surfaces = List.filled_by(entries.size, row => ResolvedSurface {
    id: entries[row].id,
    name: entries[row].name,
    curvature: sheet.value(row, :curvature),
    gap: sheet.value(row, :gap),
    material: match entries[row].material {
      :fixed(material) => material.name
    },
    index: sheet.value(row, :material),
    position: positions[row],
  })

  Prescription {
    surfaces,
    focal_length: paraxial.focal_length(sheet) catch fault { :unresolved(fault) },
    image_position: image_position(sheet, positions),
    image_plane_position: positions[entries.size],
  }
}

// The position of each row's surface, and then the image plane's.
fn positions_in(sheet: Sheet) -> List<Value> {
  object_gap = sheet.value(0, :gap)
  object_position = if object_gap is :known(gap) { Value.of(-gap) } else { object_gap }

  var positions: List<Value> = [object_position, :known(0.0)]
  for row in 1..sheet.row_count() {
    positions.push(advance(positions[row], sheet.value(row, :gap)))
  }

  positions
}

fn image_position(sheet: Sheet, positions: [Value]) -> Value {
  last = sheet.row_count() - 1
  distance = paraxial.image_distance(sheet, last) catch fault { :unresolved(fault) }
  advance(positions[last], distance)
}

fn advance(position: Value, distance: Value) -> Value {
  :known(start) = position else return position
  :known(step) = distance else return distance
  Value.of(start + step)
}
