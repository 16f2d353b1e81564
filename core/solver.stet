// Works out the value of every cell in one zoom setting, each after the cells that it reads.

import graph { Graph }
import ./paraxial
import ./rules { Column, Entry, Length, SurfaceId, image_plane }
import ./values { CellId, Fault, Sheet, Value, cell_at, locate }

pub data Solution {
  sheet: Sheet,
  // The name of each row's material, if it's resolved.
  materials: List<Text?>,
}

// A zoom setting's rules, with the place of each surface that they can name.
type Table { entries: [Entry], places: Map<SurfaceId, Size> }

pub fn solve(entries: [Entry]) -> Solution {
  table = Table.new(entries)
  var sheet = Sheet.new(entries.size)
  var materials: List<Text?> = List.filled(entries.size, none)

  inputs =
    Graph.filled_by(sheet.cells.size, (edit edges, cell) => table.add_inputs(edit edges, cell))
  components = inputs.strongly_connected_components()
  for cell in components.order {
    (row, column) = locate(cell)
    id = CellId { surface: entries[row].id, column }
    if inputs.is_on_cycle(components, cell) {
      sheet.cells[cell] = Value.unresolved(Fault { cause: :circular, origin: id })
      continue
    }

    value = table.evaluate(sheet, row, column) catch fault { :unresolved(fault) }
    sheet.cells[cell] = value.blaming(id)
    if column is :material { materials[row] = table.material_name(materials, row) }
  }

  Solution { sheet, materials }
}

fn Table.new(entries: [Entry]) -> Table {
  var places = Map<SurfaceId, Size>()
  for row, entry in entries { places[entry.id] = row }
  places[image_plane] = entries.size
  Table { entries, places }
}

fn Table.place(self, id: SurfaceId) -> Size {
  @places.get(id) else panic("a rule only names surfaces that are in the table")
}

// Adds an edge to each cell that `evaluate` reads for this one.
fn Table.add_inputs(self, edit edges: Graph, cell: Size) {
  (row, column) = locate(cell)
  match @entries[row].rule(column) {
    :curvature(:fixed(_)) | :gap(:fixed(_) | :infinite) | :material(:fixed(_)) => {}
    :curvature(:pickup(pickup)) | :gap(:pickup(pickup)) =>
      edges.add(cell_at(@place(pickup.source), column))
    :material(:pickup(source)) => edges.add(cell_at(@place(source), column))
    :gap(:length(length)) => {
      for other in @place(length.from)..@place(length.to) {
        if other != row { edges.add(cell_at(other, :gap)) }
      }
    }
    :gap(:focus(target)) => {
      // This starts after the object's curvature, which bends no ray.
      for other in cell_at(0, :gap)..cell_at(@place(target), :curvature) {
        if other != cell { edges.add(other) }
      }
    }
  }
}

// Fails with the fault of an input that's unresolved.
fn Table.evaluate(self, sheet: Sheet, row: Size, column: Column) -> Value {
  match @entries[row].rule(column) {
    :curvature(:fixed(number)) | :gap(:fixed(number)) => Value.of(number)
    :curvature(:pickup(pickup)) | :gap(:pickup(pickup)) =>
      Value.of(pickup.scale * sheet.number(@place(pickup.source), column) + pickup.offset)
    :gap(:infinite) => :infinite
    :gap(:length(length)) => @remainder(sheet, row, length)
    :gap(:focus(target)) => paraxial.focusing_gap(sheet, row, @place(target))
    :material(:fixed(material)) => Value.of(material.index)
    :material(:pickup(source)) => sheet.value(@place(source), column)
  }
}

// What the other gaps leave of a length for this row's.
fn Table.remainder(self, sheet: Sheet, row: Size, length: Length) -> Value {
  var rest = length.total
  for other in @place(length.from)..@place(length.to) {
    if other != row { rest -= sheet.number(other, :gap) }
  }

  Value.of(rest)
}

fn Table.material_name(self, names: [Text?], row: Size) -> Text? {
  match @entries[row].material {
    :fixed(material) => material.name
    :pickup(source) => names[@place(source)]
  }
}
