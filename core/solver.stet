// Works out the value of every cell in one zoom setting, each after the cells that it reads.

part circles, paths, slides, proofs/circles, proofs/slides, proofs/solver

import /model/cells { Spot, depends, is_circular, needs }
import /model/optics
import /model/slides {
  follows, gap_at, go_together, is_moved, is_settled, is_slide, is_solved, may_follow, typed,
}
import ./motion { LightPath, Motion, Stage }
import ./noise { Noisy, hidden_in_copy, hidden_in_remainder }
import ./order { Inputs, Step, steps_for }
import ./paraxial { Ray }
import ./rules {
  Column, Entry, Length, Slide, SurfaceId, has_place, image_plane, is_table, links_are_placed,
  place_in,
}
import ./travel
import ./values { CellId, Fault, Sheet, Value, cell_at, locate, unblamed_no_focus }

pub data Solution {
  sheet: Sheet,
  // The name of each row's material, if it's resolved.
  materials: List<Text?>,
}

// A zoom setting's rules, with the place of each surface that they can name.
type Table { entries: [Entry], places: Map<SurfaceId, Size>, has_slide: Bool }
  claim is_table(@entries)
  claim every id: SurfaceId {
    if has_place(@entries, id) {
      @places.get(id) is some(place) and place == place_in(@entries, id)
    }
  }

pub fn solve(entries: [Entry]) -> Solution {
  proved require is_table(entries)

  // **No stale numbers.**
  claim result.sheet.cells.size == 3 * entries.size
  claim result.sheet.is_full()
  claim cells.solves(entries, result.sheet), cells.names_materials(entries, result.materials)
  claim cells.faults_have_origins(entries, result.sheet)

  var solution = Solution {
    sheet: Sheet.new(entries.size),
    materials: List.filled(entries.size, none),
  }

  // These come after the solution, which outlives them, so that they leave one block to reuse.
  table = Table.new(entries)
  inputs = List.filled_by(solution.sheet.cells.size, cell => table.inputs(cell))
  steps = steps_for(inputs)
  for turn, step in steps {
    // All that's filled in is right.
    invariant solution.is_sound(entries), solution.sheet.cells.size == inputs.size

    // The steps so far are filled in.
    invariant has_steps(solution.sheet, steps, turn)

    proof step_is_ready(entries, inputs, steps, solution.sheet, turn)
    table.take_step(edit solution, step, steps)
  }

  proof full_solution_is_right(entries, solution)
  solution
}

fn Table.take_step(self, edit solution: Solution, step: Step, steps: [Step]) {
  proved require step.cell < solution.sheet.cells.size, step.from <= step.to <= steps.size
  proved require solution.is_sound(@entries),
    may_take(@entries, solution.sheet, step, steps[step.from..step.to])

  claim solution.is_sound(@entries), extends(solution.sheet, old solution.sheet)
  claim solution.sheet.cells.get(step.cell) is some(some(_))

  // A slide's whole circle is solved at its first step.
  if solution.sheet.cells[step.cell] is not none { return }

  group = steps[step.from..step.to]
  if @circle_of(group) is some(circle) {
    proof circle_is_ready(@entries, solution.sheet, group, circle, spot_of(step.cell))
    @solve_circle(edit solution.sheet, circle)
    proof filling_a_circle_is_right(@entries, circle, old solution, solution)
  } else {
    @solve_cell(edit solution, step)
  }
}

// This is inline, since it runs for nearly every cell.
inline fn Table.solve_cell(self, edit solution: Solution, step: Step) {
  spec spot = spot_of(step.cell)
  proved require solution.is_sound(@entries), may_fill(@entries, solution.sheet, step)
  proved require not is_moved(@entries, spot), solution.sheet.cells.get(step.cell) is some(none)

  claim solution.is_sound(@entries), extends(solution.sheet, old solution.sheet)
  claim solution.sheet.cells.get(step.cell) is some(some(_))

  (row, column) = locate(step.cell)
  id = CellId { surface: @entries[row].id, column }
  if step.is_circular {
    solution.sheet.fill(step.cell, :unresolved(Fault { cause: :circular, origin: id }))
  } else {
    proof if is_slide(@entries, spot) { lone_slide_is_moved(@entries, spot) }
    value = @evaluate(solution.sheet, row, column) catch fault { :unresolved(fault) }
    solution.sheet.fill(step.cell, value.blaming(id))
    if column is :material {
      solution.materials[row] = @material_name(solution.materials, row)
    } else if @has_slide {
      // Only a slide reads the noise, and noting it would slow other tables by up to an eighth.
      @note_noise(edit solution.sheet, row, column)
    }
  }

  proof filling_a_cell_is_right(@entries, old solution, solution, spot)
  proof filling_a_cell_keeps_circles(@entries, old solution.sheet, solution.sheet, spot)
}

// Notes the hidden noise of a copy or a held length that has just been filled in. Any other value,
// even a gap that keeps focus, counts as if it had been typed.
fn Table.note_noise(self, edit sheet: Sheet, row: Size, column: Column) {
  proved require row < @entries.size, sheet.cells.size == 3 * @entries.size

  claim identical(sheet.cells, old sheet.cells)

  cell = cell_at(row, column)
  some(:known(value)) = sheet.cells[cell] else return
  match (column, @entries[row].curvature, @entries[row].gap) {
    (:curvature, :pickup(pickup), _) | (:gap, _, :pickup(pickup)) => {
      inherited = sheet.hidden_noise[cell_at(@place(pickup.source), column)]
      sheet.hidden_noise[cell] = hidden_in_copy(value, pickup, inherited)
    }
    (:gap, _, :length(length)) => {
      (from, to) = (@place(length.from), @place(length.to))
      sheet.hidden_noise[cell] = hidden_in_remainder(sheet, row, value, length.total, from, to)
    }
    else => {}
  }
}

fn Table.new(entries: [Entry]) -> Table {
  proved require is_table(entries)

  claim identical(result.entries, entries)

  var places = Map<SurfaceId, Size>()
  places.reserve(entries.size + 1)
  for row, entry in entries { places[entry.id] = row }
  places[image_plane] = entries.size
  Table { entries, places, has_slide: entries.any(entry => entry.gap is :slide(_)) }
}

fn Table.place(self, id: SurfaceId) -> Size {
  proved require has_place(@entries, id)

  claim result == place_in(@entries, id)

  @places.get(id) else panic("a rule only names surfaces that are in the table")
}

// The cells that `evaluate` reads for this one. Both are inline, since they run for every cell.
inline fn Table.inputs(self, cell: Size) -> Inputs {
  proved require cell < 3 * @entries.size

  claim result.to <= 3 * @entries.size
  claim every other: Spot {
    needs(@entries, spot_of(cell), other)
      == (0 <= cell_of(other) < result.to and result.has(cell_of(other)))
  }

  (row, column) = locate(cell)
  match @entries[row].rule(column) {
    :curvature(:fixed(_)) | :gap(:fixed(_) | :infinite) | :material(:fixed(_)) => Inputs {}
    :curvature(:pickup(pickup)) | :gap(:pickup(pickup)) =>
      Inputs.just(cell_at(@place(pickup.source), column))
    :material(:pickup(source)) => Inputs.just(cell_at(@place(source), column))
    :gap(:length(length)) => Inputs {
      from: cell_at(@place(length.from), :gap),
      to: cell_at(@place(length.to), :curvature),
      column,
      skipped: cell,
    }
    // This starts after the object's curvature, which bends no ray.
    :gap(:focus(target) | :slide(Slide { target, .. })) => Inputs {
      from: cell_at(0, :gap),
      to: cell_at(@place(target), :curvature),
      skipped: cell,
    }
  }
}

// Fails with the fault of an input that's unresolved.
inline fn Table.evaluate(self, sheet: Sheet, row: Size, column: Column) -> Value {
  proved require row < @entries.size, has_inputs(@entries, sheet, Spot { row, column })
  proved require not is_slide(@entries, Spot { row, column })

  spec expected = cells.by_rule(@entries, sheet, Spot { row, column })
  claim if succeeds { identical(result, expected) }
  claim if fails fault { expected == :unresolved(fault) }

  match @entries[row].rule(column) {
    :curvature(:fixed(number)) | :gap(:fixed(number)) => Value.of(number)
    :curvature(:pickup(pickup)) | :gap(:pickup(pickup)) =>
      Value.of(pickup.scale * sheet.number(@place(pickup.source), column) + pickup.offset)
    :gap(:infinite) => :infinite
    :gap(:length(length)) => @remainder(sheet, row, length)
    :gap(:focus(target)) => paraxial.focusing_gap(sheet, row, @place(target))
    :gap(:slide(_)) => panic("a slide is solved with its circle")
    :material(:fixed(material)) => Value.of(material.index)
    :material(:pickup(source)) => sheet.value(@place(source), column)
  }
}

// What the other gaps leave of a length for this row's.
fn Table.remainder(self, sheet: Sheet, row: Size, length: Length) -> Value {
  proved require links_are_placed(@entries, row, :gap(:length(length)))
  proved require every other in place_in(@entries, length.from)..place_in(@entries, length.to) {
    other == row or sheet.has(other, :gap)
  }

  spec end = place_in(@entries, length.to)
  spec expected = cells.remainder(sheet, length.total, place_in(@entries, length.from), end, row)
  claim if succeeds { identical(result, expected) }
  claim if fails fault { expected == :unresolved(fault) }

  var rest = length.total
  for other in @place(length.from)..@place(length.to) {
    invariant identical(cells.remainder(sheet, rest, other, end, row), expected)

    if other != row { rest -= sheet.number(other, :gap) }
  }

  Value.of(rest)
}

fn Table.material_name(self, names: [Text?], row: Size) -> Text? {
  proved require row < @entries.size, names.size == @entries.size

  match @entries[row].material {
    :fixed(material) => material.name
    :pickup(source) => names[@place(source)]
  }
}
