// What each cell's value should be, given its rule and the other cells' values. Only claims use
// this.

import /core/order { Hops }
import /core/rules { Column, Entry, Slide, place_in }
import /core/values { CellId, Fault, Sheet, Value }
import ./optics { checked, focusing_gap, has_fault, number_in }
import ./slides { is_moved, is_settled, is_solved }

pub spec data Spot { row: Int, column: Column }

// Whether a cell's rule needs the value of another cell.
pub spec fn needs(entries: [Entry], spot: Spot, other: Spot) -> Bool {
  entry = entries.get(spot.row) else return false
  match entry.rule(spot.column) {
    :curvature(:fixed(_)) | :gap(:fixed(_) | :infinite) | :material(:fixed(_)) => false
    :curvature(:pickup(pickup)) | :gap(:pickup(pickup)) => other
      == Spot { ..spot, row: place_in(entries, pickup.source) }
    :material(:pickup(source)) => other == Spot { ..spot, row: place_in(entries, source) }
    :gap(:length(length)) => place_in(entries, length.from)
        <= other.row
        < place_in(entries, length.to)
      and other.column is :gap
      and other != spot
    :gap(:focus(target) | :slide(Slide { target, .. })) => 0
        <= other.row
        < place_in(entries, target)
      and other != Spot { row: 0, column: :curvature }
      and other != spot
  }
}

// Whether a cell needs another by way of this many cells.
pub spec fn needs_through(entries: [Entry], spot: Spot, source: Spot, count: Int) -> Bool {
  decreases max(count, 0)

  if count <= 0 { return needs(entries, spot, source) }
  any row in 0..entries.size {
    any column: Column {
      next = Spot { row, column }
      needs(entries, spot, next) and needs_through(entries, next, source, count - 1)
    }
  }
}

pub spec fn depends(entries: [Entry], spot: Spot, source: Spot) -> Bool {
  opaque

  claim if result { 0 <= spot.row < entries.size }

  any hops: Hops { needs_through(entries, spot, source, hops.count) }
}

pub spec fn is_circular(entries: [Entry], spot: Spot) -> Bool { depends(entries, spot, spot) }

// What's left of a length once the gaps in `from..to` have been taken off, apart from one.
pub spec fn remainder(sheet: Sheet, length: F64, from: Int, to: Int, skipped: Int) -> Value {
  decreases max(to - from, 0)

  claim if result is :unresolved(fault) { fault.origin is none or has_fault(sheet, fault) }
  claim result is not :infinite

  if from >= to { return checked(length) }
  if from == skipped { return remainder(sheet, length, from + 1, to, skipped) }
  gap = number_in(sheet.at(from, :gap)) catch fault { return :unresolved(fault) }
  remainder(sheet, length - gap, from + 1, to, skipped)
}

// What a cell's rule gives. If it needs an unresolved cell, it has that cell's fault.
pub spec fn by_rule(entries: [Entry], sheet: Sheet, spot: Spot) -> Value {
  require 0 <= spot.row < entries.size

  claim if result is :unresolved(fault) { fault.origin is none or has_fault(sheet, fault) }

  match entries[spot.row].rule(spot.column) {
    :curvature(:fixed(number)) | :gap(:fixed(number)) => checked(number)
    :material(:fixed(material)) => checked(material.index)
    :gap(:infinite) => :infinite
    :curvature(:pickup(pickup)) | :gap(:pickup(pickup)) => {
      source = sheet.at(place_in(entries, pickup.source), spot.column)
      checked(pickup.scale * number_in(source) + pickup.offset) catch fault { :unresolved(fault) }
    }
    :material(:pickup(source)) => sheet.at(place_in(entries, source), :material)
    :gap(:length(length)) => {
      (from, to) = (place_in(entries, length.from), place_in(entries, length.to))
      remainder(sheet, length.total, from, to, spot.row)
    }
    :gap(:focus(target)) => focusing_gap(sheet, spot.row, place_in(entries, target))
    // A slide is searched for, and has no formula.
    :gap(:slide(_)) => sheet.at(spot.row, :gap)
  }
}

// A cell is itself to blame if it's circular, or if its rule can't be met from sound inputs.
pub spec fn value_of(entries: [Entry], sheet: Sheet, spot: Spot) -> Value {
  require 0 <= spot.row < entries.size

  origin = CellId { surface: entries[spot.row].id, column: spot.column }
  if is_circular(entries, spot) { return :unresolved(Fault { cause: :circular, origin }) }
  value = by_rule(entries, sheet, spot)
  if value is :unresolved(Fault { cause, origin: none }) {
    :unresolved(Fault { cause, origin })
  } else {
    value
  }
}

pub spec fn material_name(entries: [Entry], names: [Text?], row: Int) -> Text? {
  require 0 <= row < entries.size

  if is_circular(entries, Spot { row, column: :material }) { return none }
  match entries[row].material {
    :fixed(material) => material.name
    :pickup(source) => try names.get(place_in(entries, source))
  }
}

// **No stale numbers.** Every cell has just the value that follows from the others as they are.
// The cells of a circle that a slide solves are judged together.
pub spec fn solves(entries: [Entry], sheet: Sheet) -> Bool {
  every spot: Spot {
    if 0 <= spot.row < entries.size and not is_moved(entries, spot) {
      identical(sheet.at(spot.row, spot.column), value_of(entries, sheet, spot))
    }
  }
    and every row in 0..entries.size {
      if is_solved(entries, row) { is_settled(entries, sheet, row) }
    }
}

pub spec fn names_materials(entries: [Entry], names: [Text?]) -> Bool {
  names.size == entries.size
    and every row, name in names { name == material_name(entries, names, row) }
}

// The cell that a fault blames has that same fault.
pub spec fn is_at_origin(entries: [Entry], sheet: Sheet, fault: Fault) -> Bool {
  fault.origin is some(origin) and any row, entry in entries {
    entry.id == origin.surface and sheet.at(row, origin.column) == :unresolved(fault)
  }
}

pub spec fn faults_have_origins(entries: [Entry], sheet: Sheet) -> Bool {
  every cell in sheet.cells {
    if cell is some(:unresolved(fault)) { is_at_origin(entries, sheet, fault) }
  }
}
