// What the caller gets back to draw and optimize: a table with every rule replaced by its value.

import /model/cells { Spot }
import /model/optics
import ./paraxial
import ./rows { Row, are_sound, entries_in }
import ./rules { Column, Entry, SurfaceId, is_table }
import ./solver { Solution, solve }
import ./values { CellId, Fault, Sheet, Value, unblamed_overflow }
import ./zooms { ZoomId }

pub data ResolvedSurface {
  id: SurfaceId,
  name: Text,
  curvature: Value,
  gap: Value,
  // The material's name, which is none if its index is unresolved.
  material: Text?,
  index: Value,
  position: Value,
}

// Positions are measured along the axis, from the first surface after the object.
pub data Prescription {
  // The object comes first.
  surfaces: List<ResolvedSurface>,
  // 1 / power, or `infinite` if the lens has no power.
  focal_length: Value,
  // Where the object's image really forms, or `infinite` if the light leaves parallel.
  image_position: Value,
  // Where the last gap ends. The lens is in focus if this equals `image_position`.
  image_plane_position: Value,
  // The faults behind all that's unresolved, each once, in the table's order.
  faults: List<Fault>,
}

// What a zoom setting shows, both to the caller and to a freeze.
pub fn resolved(rows: [Row], zoom: ZoomId) -> Prescription {
  proved require are_sound(rows)

  // **No stale numbers.**
  claim result.follows_from(entries_in(rows, :zoom(zoom)))
  claim result.lists_its_faults()

  // The entries are freed after their last use here, before the answer is built. The less that a
  // resolve holds at once, the less often a long table's memory has to come from the system again.
  entries = entries_in(rows, :zoom(zoom))
  Solution { sheet, materials } = solve(entries)
  var faults = faults_in(entries, sheet)

  positions = positions_in(sheet)
  surfaces = surfaces_in(rows, sheet, materials, positions)

  // The faults so far are just the sheet's, and so are just those that the cells show.
  prove every fault: Fault { faults.has(fault) == optics.has_fault(sheet, fault) }
  prove every fault: Fault {
    faults.has(fault) == any surface in surfaces {
      [surface.curvature, surface.gap, surface.index].has(:unresolved(fault))
    }
  }

  focal_length = paraxial.focal_length(sheet) catch fault { :unresolved(fault) }
  image_position = image_position_in(sheet, positions)

  overflow = Value.unresolved(unblamed_overflow)
  if focal_length == overflow or image_position == overflow or positions.has(overflow) {
    faults.push(unblamed_overflow)
  }

  Prescription {
    surfaces,
    focal_length,
    image_position,
    image_plane_position: positions[rows.size],
    faults,
  }
}

// Each row as it's shown. The materials' names are moved, to save copying them.
fn surfaces_in(
  rows: [Row],
  sheet: Sheet,
  take materials: List<Text?>,
  positions: [Value],
) -> List<ResolvedSurface> {
  proved require sheet.is_full(), sheet.row_count() == rows.size
  proved require materials.size == rows.size, positions.size > rows.size

  claim result.size == rows.size
  claim every row, surface in result {
    identical(surface, ResolvedSurface {
      id: rows[row].id,
      name: rows[row].name,
      curvature: sheet.at(row, :curvature),
      gap: sheet.at(row, :gap),
      material: (old materials)[row],
      index: sheet.at(row, :material),
      position: positions[row],
    })
  }

  var surfaces = List<ResolvedSurface>()
  surfaces.reserve(rows.size)
  for row, material in take materials {
    surfaces.push(ResolvedSurface {
      id: rows[row].id,
      name: rows[row].name,
      curvature: sheet.value(row, :curvature),
      gap: sheet.value(row, :gap),
      material,
      index: sheet.value(row, :material),
      position: positions[row],
    })
  }

  surfaces
}

// The faults of the cells that are themselves to blame.
fn faults_in(entries: [Entry], sheet: Sheet) -> List<Fault> {
  proved require sheet.is_full(), sheet.row_count() == entries.size

  claim every fault: Fault {
    result.has(fault) == cells.is_at_origin(entries, sheet, fault)
  }

  var faults = List<Fault>()
  for row, entry in entries {
    // The list has only the faults of cells that blame themselves.
    invariant every fault in faults { cells.is_at_origin(entries, sheet, fault) }

    // It has all of those in the rows so far.
    invariant every done in 0..row {
      every column: Column {
        lists_own_fault(faults, entries[done].id, column, sheet.at(done, column))
      }
    }

    for count, column in Column.all {
      // The same holds partway through a row.
      invariant every fault in faults { cells.is_at_origin(entries, sheet, fault) }
      invariant every done in 0..=row {
        every other: Column {
          if done < row or Int(other) < count {
            lists_own_fault(faults, entries[done].id, other, sheet.at(done, other))
          }
        }
      }

      :unresolved(fault) = sheet.value(row, column) else continue
      if fault.origin == CellId { surface: entry.id, column } { faults.push(fault) }
    }
  }

  faults
}

// The position of each row's surface, and then the image plane's.
fn positions_in(sheet: Sheet) -> List<Value> {
  proved require sheet.is_full()

  claim result.size == sheet.row_count() + 1
  claim every row, position in result { identical(position, optics.position(sheet, row)) }

  object_gap = sheet.value(0, :gap)
  object_position = if object_gap is :known(gap) { Value.of(-gap) } else { object_gap }

  var positions: List<Value> = [object_position, :known(0.0)]
  positions.reserve(sheet.row_count() - 1)
  for row in 1..sheet.row_count() {
    positions.push(advance(positions[row], sheet.value(row, :gap)))
  }

  positions
}

fn image_position_in(sheet: Sheet, positions: [Value]) -> Value {
  proved require sheet.is_full(), positions.size == sheet.row_count() + 1

  last = sheet.row_count() - 1
  distance = paraxial.image_distance(sheet, last) catch fault { :unresolved(fault) }
  advance(positions[last], distance)
}

fn advance(position: Value, distance: Value) -> Value {
  :known(start) = position else return position
  :known(step) = distance else return distance
  Value.of(start + step)
}

// Everything that's shown, whether a number or a fault, is what these rules make of the rest.
pub spec fn Prescription.follows_from(self, entries: [Entry]) -> Bool {
  @surfaces.size == entries.size
    and every row, entry in entries {
      @surfaces[row].id == entry.id and @surfaces[row].name == entry.name
    }
    and cells.names_materials(entries, @surfaces.map(surface => surface.material))
    and any sheet: Sheet { @shows(sheet) and cells.solves(entries, sheet) }
}

// These are the sheet's values, with the positions and the focal length that follow from them.
pub spec fn Prescription.shows(self, sheet: Sheet) -> Bool {
  sheet.cells.size == 3 * @surfaces.size
    and identical(@focal_length, optics.focal_length(sheet))
    and identical(@image_position, optics.image_position(sheet))
    and identical(@image_plane_position, optics.position(sheet, @surfaces.size))
    and every row, surface in @surfaces {
      identical(surface.curvature, sheet.at(row, :curvature))
        and identical(surface.gap, sheet.at(row, :gap))
        and identical(surface.index, sheet.at(row, :material))
        and identical(surface.position, optics.position(sheet, row))
    }
}

// What a cell shows. For a material, that's its index.
pub spec fn value_at(shown: Prescription, spot: Spot) -> Value {
  require 0 <= spot.row < shown.surfaces.size

  surface = shown.surfaces[spot.row]
  match spot.column {
    :curvature => surface.curvature
    :gap => surface.gap
    :material => surface.index
  }
}

// Every fault that's shown is reported, and no other is.
pub spec fn Prescription.lists_its_faults(self) -> Bool {
  every fault: Fault { @faults.has(fault) == @has_value(:unresolved(fault)) }
}

pub spec fn Prescription.has_value(self, value: Value) -> Bool {
  @focal_length == value
    or @image_position == value
    or @image_plane_position == value
    or any surface in @surfaces {
      surface.curvature == value
        or surface.gap == value
        or surface.index == value
        or surface.position == value
    }
}

spec fn lists_own_fault(faults: [Fault], surface: SurfaceId, column: Column, value: Value) -> Bool {
  if value is :unresolved(fault) and fault.origin == CellId { surface, column } {
    faults.has(fault)
  }
}
