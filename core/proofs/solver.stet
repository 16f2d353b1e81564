// Why a cell's value stays right as the later ones are filled in.

part of solver

spec fn spot_of(cell: Int) -> Spot {
  claim 3 * result.row + Int(result.column) == cell

  Spot { row: cell.floor_div(3), column: Column.all[cell.floor_mod(3)] }
}

spec fn cell_of(spot: Spot) -> Int {
  claim spot_of(result) == spot

  3 * spot.row + Int(spot.column)
}

spec fn lists_needs(entries: [Entry], inputs: [Inputs]) -> Bool {
  inputs.size == 3 * entries.size and every spot: Spot {
    every other: Spot {
      order.reads(inputs, cell_of(spot), cell_of(other)) == needs(entries, spot, other)
    }
  }
}

spec fn has_inputs(entries: [Entry], sheet: Sheet, spot: Spot) -> Bool {
  every other: Spot {
    if needs(entries, spot, other) { sheet.has(other.row, other.column) }
  }
}

// The cells that have been filled in are right, and need none that haven't. This leaves out those
// that a slide moves.
spec fn is_right_so_far(entries: [Entry], sheet: Sheet, names: [Text?]) -> Bool {
  sheet.cells.size == 3 * entries.size and names.size == entries.size and every spot: Spot {
    if sheet.has(spot.row, spot.column) and not is_moved(entries, spot) {
      (is_circular(entries, spot) or has_inputs(entries, sheet, spot))
        and identical(sheet.at(spot.row, spot.column), cells.value_of(entries, sheet, spot))
        and (spot.column is not :material
          or names[spot.row] == cells.material_name(entries, names, spot.row))
    }
  }
}

spec fn Solution.is_sound(self, entries: [Entry]) -> Bool {
  opaque

  is_right_so_far(entries, @sheet, @materials)
    and circles_are_right(entries, @sheet)
    and cells.faults_have_origins(entries, @sheet)
    and every row, name in @materials { name is none or @sheet.has(row, :material) }
}

spec fn has_steps(sheet: Sheet, steps: [Step], count: Int) -> Bool {
  every turn, step in steps { turn >= count or sheet.cells.get(step.cell) is some(some(_)) }
}

spec fn may_fill(entries: [Entry], sheet: Sheet, step: Step) -> Bool {
  spot = spot_of(step.cell)
  sheet.cells.size == 3 * entries.size
    and step.is_circular == is_circular(entries, spot)
    and (step.is_circular or has_inputs(entries, sheet, spot))
}

spec fn may_take(entries: [Entry], sheet: Sheet, step: Step, group: [Step]) -> Bool {
  opaque

  may_fill(entries, sheet, step)
    and is_group(entries, group)
    and is_in(group, spot_of(step.cell))
    and has_outside_inputs(entries, sheet, group)
}

spec fn extends(after: Sheet, before: Sheet) -> Bool {
  after.cells.size == before.cells.size
    and every cell, value in before.cells { value is none or identical(after.cells[cell], value) }
}

proof fn chains_match(entries: [Entry], inputs: [Inputs], spot: Spot, source: Spot, count: Int) {
  require lists_needs(entries, inputs), order.are_cells(inputs)
  decreases max(count, 0)

  claim order.reaches(inputs, cell_of(spot), cell_of(source), count)
    == cells.needs_through(entries, spot, source, count)

  if count > 0 {
    prove every next: Spot {
      if needs(entries, spot, next) and cells.needs_through(entries, next, source, count - 1) {
        order.reaches(inputs, cell_of(spot), cell_of(source), count)
      }
    } by {
      chains_match(entries, inputs, next, source, count - 1)
    }

    prove every next in 0..inputs.size {
      if order.reads(inputs, cell_of(spot), next)
          and order.reaches(inputs, next, cell_of(source), count - 1) {
        cells.needs_through(entries, spot, source, count)
      }
    } by {
      chains_match(entries, inputs, spot_of(next), source, count - 1)
    }
  }
}

proof fn dependence_matches(entries: [Entry], inputs: [Inputs], spot: Spot, source: Spot) {
  require lists_needs(entries, inputs), order.are_cells(inputs)

  claim order.depends_on(inputs, cell_of(spot), cell_of(source)) == depends(entries, spot, source)

  prove every hops: order.Hops {
    order.reaches(inputs, cell_of(spot), cell_of(source), hops.count)
      == cells.needs_through(entries, spot, source, hops.count)
  } by {
    chains_match(entries, inputs, spot, source, hops.count)
  }
}

proof fn group_matches(entries: [Entry], inputs: [Inputs], steps: [Step], turn: Size, spot: Spot) {
  require lists_needs(entries, inputs),
    order.are_cells(inputs),
    order.has_each_cell_once(inputs, steps)
  require turn < steps.size, steps[turn].from <= turn < steps[turn].to <= steps.size
  require order.has_its_group(inputs, steps, turn)

  spec step = steps[turn]
  claim is_in(steps[step.from..step.to], spot) == go_together(entries, spot_of(step.cell), spot)

  dependence_matches(entries, inputs, spot_of(step.cell), spot)
  dependence_matches(entries, inputs, spot, spot_of(step.cell))
  prove go_together(entries, spot_of(step.cell), spot)
    == order.share_a_group(inputs, step.cell, cell_of(spot))
  if go_together(entries, spot_of(step.cell), spot) {
    prove 0 <= cell_of(spot) < inputs.size
    if steps.find_where(other => other.cell == cell_of(spot)) is some(at) {
      prove step.from <= at < step.to
      prove steps[step.from..step.to][at - step.from].cell == cell_of(spot)
    }
  }
}

proof fn going_together_is_transitive(entries: [Entry], a: Spot, b: Spot, c: Spot) {
  claim if go_together(entries, a, b) { go_together(entries, a, c) == go_together(entries, b, c) }

  dependence_is_transitive(entries, a, b, c)
}

proof fn outside_inputs_are_filled(
  entries: [Entry],
  inputs: [Inputs],
  steps: [Step],
  sheet: Sheet,
  turn: Size,
) {
  require lists_needs(entries, inputs),
    order.are_cells(inputs),
    order.has_each_cell_once(inputs, steps)
  require turn < steps.size, steps[turn].from <= turn < steps[turn].to <= steps.size
  require order.has_its_group(inputs, steps, turn), has_steps(sheet, steps, turn)

  spec group = steps[steps[turn].from..steps[turn].to]
  claim has_outside_inputs(entries, sheet, group)

  prove every spot: Spot {
    every input: Spot {
      if is_in(group, spot) and needs(entries, spot, input) {
        is_in(group, input) or sheet.has(input.row, input.column)
      }
    }
  } by {
    prove any at in 0..steps[turn].to { steps[at].cell == cell_of(input) }
  }
}

proof fn step_is_ready(
  entries: [Entry],
  inputs: [Inputs],
  steps: [Step],
  sheet: Sheet,
  turn: Size,
) {
  require lists_needs(entries, inputs),
    order.are_cells(inputs),
    order.has_each_cell_once(inputs, steps)
  require order.has_inputs_first(inputs, steps), order.has_its_group(inputs, steps, turn)
  require turn < steps.size, sheet.cells.size == inputs.size, has_steps(sheet, steps, turn)
  require steps[turn].is_circular == order.depends_on(inputs, steps[turn].cell, steps[turn].cell)

  spec step = steps[turn]
  claim step.from <= step.to <= steps.size
    and may_take(entries, sheet, step, steps[step.from..step.to])

  (own, group) = (spot_of(step.cell), steps[step.from..step.to])
  dependence_matches(entries, inputs, own, own)
  outside_inputs_are_filled(entries, inputs, steps, sheet, turn)
  prove every spot: Spot {
    every other: Spot {
      if is_in(group, spot) { is_in(group, other) == go_together(entries, spot, other) }
    }
  } by {
    group_matches(entries, inputs, steps, turn, spot)
    going_together_is_transitive(entries, own, spot, other)
  }
}

proof fn forward_is_kept(before: Sheet, after: Sheet, ray: Ray, row: Int, last: Int) {
  require extends(after, before), paraxial.has_front(before, last), row >= 1

  claim identical(optics.forward(ray, after, row, last), optics.forward(ray, before, row, last))
}

proof fn backward_is_kept(before: Sheet, after: Sheet, ray: Ray, row: Int, first: Int) {
  require extends(after, before),
    paraxial.has_rows(before, first, row + 1),
    before.has(first - 1, :material)

  claim identical(optics.backward(ray, after, row, first), optics.backward(ray, before, row, first))
}

proof fn remainder_is_kept(
  before: Sheet,
  after: Sheet,
  length: F64,
  from: Int,
  to: Int,
  skipped: Int,
) {
  require extends(after, before), every row in from..to { row == skipped or before.has(row, :gap) }

  claim identical(
    cells.remainder(after, length, from, to, skipped),
    cells.remainder(before, length, from, to, skipped),
  )
}

// A rule reads only the cells that it needs.
proof fn value_is_kept(entries: [Entry], before: Sheet, after: Sheet, spot: Spot) {
  require is_table(entries), extends(after, before), 0 <= spot.row < entries.size
  require has_inputs(entries, before, spot), not is_slide(entries, spot)

  claim identical(cells.by_rule(entries, after, spot), cells.by_rule(entries, before, spot))

  inputs_are_filled(entries, before, spot)
  rule = entries[spot.row].rule(spot.column)
  if rule is :gap(:length(length)) {
    (from, to) = (place_in(entries, length.from), place_in(entries, length.to))
    remainder_is_kept(before, after, length.total, from, to, spot.row)
  }

  if rule is :gap(:focus(target)) {
    backward_is_kept(
      before,
      after,
      Ray { height: 0.0, slope: 1.0 },
      place_in(entries, target) - 1,
      spot.row + 1,
    )
    if optics.object_ray(before) returns ray { forward_is_kept(before, after, ray, 1, spot.row) }
  }
}

// Spells out `has_inputs` for each kind of rule.
proof fn inputs_are_filled(entries: [Entry], sheet: Sheet, spot: Spot) {
  require is_table(entries), 0 <= spot.row < entries.size, has_inputs(entries, sheet, spot)

  claim match entries[spot.row].rule(spot.column) {
    :curvature(:pickup(pickup)) | :gap(:pickup(pickup)) =>
      sheet.has(place_in(entries, pickup.source), spot.column)
    :material(:pickup(source)) => sheet.has(place_in(entries, source), :material)
    :gap(:length(length)) => every row in place_in(entries, length.from)..place_in(
      entries, length.to,
    ) {
      row == spot.row or sheet.has(row, :gap)
    }
    :gap(:focus(target)) => paraxial.has_front(sheet, spot.row)
      and paraxial.has_rows(sheet, spot.row + 1, place_in(entries, target))
    else => true
  }
}

proof fn filling_a_cell_is_right(entries: [Entry], before: Solution, after: Solution, spot: Spot) {
  require is_table(entries), is_right_so_far(entries, before.sheet, before.materials)
  require 0 <= spot.row < entries.size, not before.sheet.has(spot.row, spot.column)
  require is_circular(entries, spot) or has_inputs(entries, before.sheet, spot)
  require identical(
    after.sheet.cells,
    before.sheet.cells.with_item_at(cell_of(spot), cells.value_of(entries, before.sheet, spot)),
  )
  require after.materials
    == if spot.column is :material {
      before.materials.with_item_at(
        spot.row,
        cells.material_name(entries, before.materials, spot.row),
      )
    } else {
      before.materials
    }

  claim is_right_so_far(entries, after.sheet, after.materials)
  claim if cells.faults_have_origins(entries, before.sheet) {
    cells.faults_have_origins(entries, after.sheet)
  }

  prove extends(after.sheet, before.sheet)
  prove every other: Spot {
    after.sheet.has(other.row, other.column)
      == (other == spot or before.sheet.has(other.row, other.column))
  }

  prove every other: Spot {
    if after.sheet.has(other.row, other.column)
        and not is_moved(entries, other)
        and not is_circular(entries, other) {
      identical(
        cells.by_rule(entries, after.sheet, other),
        cells.by_rule(entries, before.sheet, other),
      )
        and (other.column is not :material
          or cells.material_name(entries, after.materials, other.row)
            == cells.material_name(entries, before.materials, other.row))
    }
  } by {
    if is_slide(entries, other) { lone_slide_is_moved(entries, other) }
    value_is_kept(entries, before.sheet, after.sheet, other)
  }
}

proof fn full_solution_is_right(entries: [Entry], full: Solution) {
  require full.is_sound(entries), full.sheet.is_full()

  claim cells.solves(entries, full.sheet), cells.names_materials(entries, full.materials)
  claim cells.faults_have_origins(entries, full.sheet)
}
