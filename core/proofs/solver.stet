// Why a cell's value stays right as the later ones are filled in.

part of solver

spec fn spot_of(cell: Int) -> Spot {
  Spot { row: cell.floor_div(3), column: Column.all[cell.floor_mod(3)] }
}

spec fn cell_of(spot: Spot) -> Int {
  claim spot_of(result) == spot

  3 * spot.row + Int(spot.column)
}

spec fn lists_needs(entries: [Entry], inputs: [Inputs]) -> Bool {
  inputs.size == 3 * entries.size and every spot: Spot {
    every other: Spot {
      order.reads(inputs, cell_of(spot), cell_of(other)) == needs(entries, spot, other)
    }
  }
}

spec fn has_inputs(entries: [Entry], sheet: Sheet, spot: Spot) -> Bool {
  every other: Spot {
    if needs(entries, spot, other) { sheet.has(other.row, other.column) }
  }
}

// The cells that have been filled in are right, and need none that haven't.
spec fn is_right_so_far(entries: [Entry], sheet: Sheet, names: [Text?]) -> Bool {
  sheet.cells.size == 3 * entries.size and names.size == entries.size and every spot: Spot {
    if sheet.has(spot.row, spot.column) {
      (is_circular(entries, spot) or has_inputs(entries, sheet, spot))
        and identical(sheet.at(spot.row, spot.column), cells.value_of(entries, sheet, spot))
        and (spot.column is not :material
          or names[spot.row] == cells.material_name(entries, names, spot.row))
    }
  }
}

spec fn extends(after: Sheet, before: Sheet) -> Bool {
  after.cells.size == before.cells.size
    and every cell, value in before.cells { value is none or identical(after.cells[cell], value) }
}

proof fn chains_match(entries: [Entry], inputs: [Inputs], spot: Spot, source: Spot, count: Int) {
  require lists_needs(entries, inputs), order.are_cells(inputs)
  decreases max(count, 0)

  claim order.reaches(inputs, cell_of(spot), cell_of(source), count)
    == cells.needs_through(entries, spot, source, count)

  if count > 0 {
    prove every next: Spot {
      if needs(entries, spot, next) and cells.needs_through(entries, next, source, count - 1) {
        order.reaches(inputs, cell_of(spot), cell_of(source), count)
      }
    } by {
      chains_match(entries, inputs, next, source, count - 1)
    }

    prove every next in 0..inputs.size {
      if order.reads(inputs, cell_of(spot), next)
          and order.reaches(inputs, next, cell_of(source), count - 1) {
        cells.needs_through(entries, spot, source, count)
      }
    } by {
      chains_match(entries, inputs, spot_of(next), source, count - 1)
    }
  }
}

proof fn circles_match(entries: [Entry], inputs: [Inputs], spot: Spot) {
  require lists_needs(entries, inputs), order.are_cells(inputs)

  spec cell = cell_of(spot)
  claim order.depends_on(inputs, cell, cell) == is_circular(entries, spot)

  prove every hops: order.Hops {
    order.reaches(inputs, cell, cell, hops.count)
      == cells.needs_through(entries, spot, spot, hops.count)
  } by {
    chains_match(entries, inputs, spot, spot, hops.count)
  }
}

proof fn forward_is_kept(before: Sheet, after: Sheet, ray: Ray, row: Int, last: Int) {
  require extends(after, before), paraxial.has_front(before, last), row >= 1

  claim identical(optics.forward(ray, after, row, last), optics.forward(ray, before, row, last))
}

proof fn backward_is_kept(before: Sheet, after: Sheet, ray: Ray, row: Int, first: Int) {
  require extends(after, before),
    paraxial.has_rows(before, first, row + 1),
    before.has(first - 1, :material)

  claim identical(optics.backward(ray, after, row, first), optics.backward(ray, before, row, first))
}

proof fn remainder_is_kept(
  before: Sheet,
  after: Sheet,
  length: F64,
  from: Int,
  to: Int,
  skipped: Int,
) {
  require extends(after, before), every row in from..to { row == skipped or before.has(row, :gap) }

  claim identical(
    cells.remainder(after, length, from, to, skipped),
    cells.remainder(before, length, from, to, skipped),
  )
}

// A rule reads only the cells that it needs.
proof fn value_is_kept(entries: [Entry], before: Sheet, after: Sheet, spot: Spot) {
  require is_table(entries), extends(after, before), 0 <= spot.row < entries.size
  require has_inputs(entries, before, spot)

  claim identical(cells.by_rule(entries, after, spot), cells.by_rule(entries, before, spot))

  inputs_are_filled(entries, before, spot)
  rule = entries[spot.row].rule(spot.column)
  if rule is :gap(:length(length)) {
    (from, to) = (place_in(entries, length.from), place_in(entries, length.to))
    remainder_is_kept(before, after, length.total, from, to, spot.row)
  }

  if rule is :gap(:focus(target)) {
    backward_is_kept(
      before,
      after,
      Ray { height: 0.0, slope: 1.0 },
      place_in(entries, target) - 1,
      spot.row + 1,
    )
    if optics.object_ray(before) returns ray { forward_is_kept(before, after, ray, 1, spot.row) }
  }
}

// Spells out `has_inputs` for each kind of rule.
proof fn inputs_are_filled(entries: [Entry], sheet: Sheet, spot: Spot) {
  require is_table(entries), 0 <= spot.row < entries.size, has_inputs(entries, sheet, spot)

  claim match entries[spot.row].rule(spot.column) {
    :curvature(:pickup(pickup)) | :gap(:pickup(pickup)) =>
      sheet.has(place_in(entries, pickup.source), spot.column)
    :material(:pickup(source)) => sheet.has(place_in(entries, source), :material)
    :gap(:length(length)) => every row in place_in(entries, length.from)..place_in(
      entries, length.to,
    ) {
      row == spot.row or sheet.has(row, :gap)
    }
    :gap(:focus(target)) => paraxial.has_front(sheet, spot.row)
      and paraxial.has_rows(sheet, spot.row + 1, place_in(entries, target))
    else => true
  }
}

proof fn filling_a_cell_is_right(entries: [Entry], before: Solution, after: Solution, spot: Spot) {
  require is_table(entries), is_right_so_far(entries, before.sheet, before.materials)
  require 0 <= spot.row < entries.size, not before.sheet.has(spot.row, spot.column)
  require is_circular(entries, spot) or has_inputs(entries, before.sheet, spot)
  require identical(
    after.sheet.cells,
    before.sheet.cells.with_item_at(cell_of(spot), cells.value_of(entries, before.sheet, spot)),
  )
  require after.materials
    == if spot.column is :material {
      before.materials.with_item_at(
        spot.row,
        cells.material_name(entries, before.materials, spot.row),
      )
    } else {
      before.materials
    }

  claim is_right_so_far(entries, after.sheet, after.materials)
  claim if cells.faults_have_origins(entries, before.sheet) {
    cells.faults_have_origins(entries, after.sheet)
  }

  prove extends(after.sheet, before.sheet)
  prove every other: Spot {
    after.sheet.has(other.row, other.column)
      == (other == spot or before.sheet.has(other.row, other.column))
  }

  prove every other: Spot {
    if after.sheet.has(other.row, other.column) and not is_circular(entries, other) {
      identical(
        cells.by_rule(entries, after.sheet, other),
        cells.by_rule(entries, before.sheet, other),
      )
        and (other.column is not :material
          or cells.material_name(entries, after.materials, other.row)
            == cells.material_name(entries, before.materials, other.row))
    }
  } by {
    inputs_are_filled(entries, before.sheet, other)
    value_is_kept(entries, before.sheet, after.sheet, other)
  }
}
