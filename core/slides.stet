// Fills in a slide's circle: the slide where it focuses, and then each follower by its own rule.

part of solver

// Gives each of a circle's gaps a number, or else gives them all one fault.
fn Table.solve_circle(self, edit sheet: Sheet, circle: Circle) {
  proved require circle.is_ready(@entries, sheet), cells.faults_have_origins(@entries, sheet)

  claim circle.is_filled(@entries, old sheet, sheet)

  @move_circle(edit sheet, circle) catch fault {
    value = Value.unresolved(fault).blaming(@gap_id(circle.rows[0]))
    prove if circle.meets(@entries, old sheet, fault) { fault.origin is not none }
    for at, row in circle.rows {
      invariant circle.keeps_the_rest(old sheet, sheet)
      invariant every done in 0..at { sheet.at(circle.rows[done], :gap) == value }

      sheet.cells[cell_at(row, :gap)] = value
    }
  }
}

fn Table.move_circle(self, edit sheet: Sheet, circle: Circle) {
  proved require circle.is_ready(@entries, sheet)

  claim circle.keeps_the_rest(old sheet, sheet)
  claim if succeeds {
    circle.is_clear(@entries, old sheet) and circle.is_placed(@entries, sheet, circle.rows.size)
  }

  claim if fails fault { circle.explains(@entries, old sheet, fault) }

  for row in circle.rows { @check_inputs(sheet, row) }

  position = @focusing_position(sheet, circle)
  sheet.fill(cell_at(circle.rows[0], :gap), Value.of(position))
  for at in 1..circle.rows.size {
    // Just the slide and the followers so far have been filled in.
    invariant circle.keeps_the_rest(old sheet, sheet), circle.is_placed(@entries, sheet, at)
    invariant extends(sheet, old sheet)
    invariant every index, each in circle.rows { sheet.has(each, :gap) == (index < at) }

    row = circle.rows[at]
    spec before = sheet
    prove has_inputs(@entries, sheet, gap_at(row))
    value = @evaluate(sheet, row, :gap) catch fault { :unresolved(fault) }
    if value is not :known(_) { fail Fault { cause: :out_of_range, origin: @gap_id(row) } }
    sheet.fill(cell_at(row, :gap), value)
    @note_noise(edit sheet, row, :gap)
    proof follower_is_placed(@entries, circle, before, sheet, at)
  }
}

fn Table.gap_id(self, row: Size) -> CellId {
  proved require row < @entries.size

  CellId { surface: @entries[row].id, column: :gap }
}

// Fails with the fault of the first of a gap's inputs that has one.
fn Table.check_inputs(self, sheet: Sheet, row: Size) {
  proved require row < @entries.size, sheet.cells.size == 3 * @entries.size

  claim if succeeds { meets_no_fault(@entries, sheet, row) }
  claim if fails fault { meets_fault(@entries, sheet, row, fault) }

  inputs = @inputs(cell_at(row, :gap))
  for cell in inputs.from..inputs.to {
    prove inputs.has(cell) == needs(@entries, gap_at(row), spot_of(cell))
    if inputs.has(cell) and sheet.cells[cell] is some(:unresolved(fault)) { fail fault }
  }
}

fn Table.focusing_position(self, sheet: Sheet, circle: Circle) -> F64 {
  proved require circle.is_ready(@entries, sheet), circle.is_clear(@entries, sheet)

  claim if succeeds {
    result.is_finite() and circle.slide.least <= result <= circle.slide.most
  }

  claim if fails fault { circle.causes(@entries, fault) }

  prove @entries[circle.rows[0]].rule(:gap).has_usable_numbers()
  prove links_are_placed(@entries, circle.rows[0], @entries[circle.rows[0]].rule(:gap))
  var motions = Map.of_pairs([(circle.rows[0], motion.sliding)])
  var least = circle.slide.least, most = circle.slide.most
  for at in 1..circle.rows.size {
    invariant every done in 0..at { motions.has(circle.rows[done]) }
    invariant circle.slide.least <= least, most <= circle.slide.most

    row = circle.rows[at]

    // The slide can only go where each follower has a number.
    moved = @follower_motion(sheet, motions, row)
    (low, high) = moved.finite_part(circle.slide.least, circle.slide.most)
      else fail Fault { cause: :out_of_range, origin: @gap_id(row) }
    least = max(least, low)
    most = min(most, high)
    motions[row] = moved
  }

  if least > most { fail unblamed_no_focus }
  proof motions_are_known(@entries, sheet, circle, motions, 0)
  path = light_path(sheet, motions, @place(circle.slide.target))
  travel.first_focus(path, least, most) else fail unblamed_no_focus
}
