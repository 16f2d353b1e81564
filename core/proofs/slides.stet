// Why a slide's circle is filled in as the model asks, and stays so.

part of solver

// None of the circle is filled in, and all else that it needs is.
spec fn Circle.is_ready(self, entries: [Entry], sheet: Sheet) -> Bool {
  sheet.cells.size == 3 * entries.size and @is_ordered(entries) and every row in @rows {
    not sheet.has(row, :gap) and every input: Spot {
      if needs(entries, gap_at(row), input) { @has(input) or sheet.has(input.row, input.column) }
    }
  }
}

spec fn Circle.meets(self, entries: [Entry], sheet: Sheet, fault: Fault) -> Bool {
  any row in @rows { meets_fault(entries, sheet, row, fault) }
}

spec fn meets_fault(entries: [Entry], sheet: Sheet, row: Int, fault: Fault) -> Bool {
  any input: Spot {
    needs(entries, gap_at(row), input) and sheet.at(input.row, input.column) == :unresolved(fault)
  }
}

spec fn meets_no_fault(entries: [Entry], sheet: Sheet, row: Int) -> Bool {
  every input: Spot {
    if needs(entries, gap_at(row), input) {
      sheet.at(input.row, input.column) is not :unresolved(_)
    }
  }
}

spec fn Circle.is_clear(self, entries: [Entry], sheet: Sheet) -> Bool {
  every row in @rows { meets_no_fault(entries, sheet, row) }
}

spec fn Circle.causes(self, entries: [Entry], fault: Fault) -> Bool {
  fault == unblamed_no_focus
    or fault == values.unblamed_overflow
    or any row in @rows { slides.blames(entries, fault, :out_of_range, row) }
}

spec fn Circle.explains(self, entries: [Entry], sheet: Sheet, fault: Fault) -> Bool {
  @meets(entries, sheet, fault) or (@is_clear(entries, sheet) and @causes(entries, fault))
}

spec fn has_number(sheet: Sheet, row: Int, column: Column) -> Bool {
  sheet.has(row, column) and sheet.at(row, column) is not :unresolved(_)
}

// Each cell that a gap needs has a motion or a number.
spec fn has_motions(entries: [Entry], sheet: Sheet, motions: Map<Size, Motion>, row: Int) -> Bool {
  every other: Size {
    every column: Column {
      if needs(entries, gap_at(row), Spot { row: other, column }) {
        (column is :gap and motions.has(other)) or has_number(sheet, other, column)
      }
    }
  }
}

spec fn Circle.keeps_the_rest(self, before: Sheet, after: Sheet) -> Bool {
  after.cells.size == before.cells.size and every cell, value in before.cells {
    identical(after.cells[cell], value) or any row in @rows { cell == 3 * row + 1 }
  }
}

spec fn has_followed(entries: [Entry], sheet: Sheet, row: Int) -> Bool {
  opaque

  0 <= row < entries.size
    and sheet.at(row, :gap) is :known(_)
    and has_inputs(entries, sheet, gap_at(row))
    and identical(sheet.at(row, :gap), cells.by_rule(entries, sheet, gap_at(row)))
}

// The slide is in its travel, and the followers before `count` have moved with it.
spec fn Circle.is_placed(self, entries: [Entry], sheet: Sheet, count: Int) -> Bool {
  1 <= count <= @rows.size
    and sheet.at(@rows[0], :gap) is :known(position)
    and @slide.least <= position <= @slide.most
    and every at in 1..count { has_followed(entries, sheet, @rows[at]) }
}

// What `solve_circle` does to a sheet.
spec fn Circle.is_filled(self, entries: [Entry], before: Sheet, after: Sheet) -> Bool {
  require @is_ordered(entries)

  @keeps_the_rest(before, after)
    and if after.at(@rows[0], :gap) is :unresolved(fault) {
      every row in @rows { after.at(row, :gap) == :unresolved(fault) }
        and (@meets(entries, before, fault)
          or (@is_clear(entries, before) and @is_blamed(entries, fault)))
    } else {
      @is_clear(entries, before) and @is_placed(entries, after, @rows.size)
    }
}

spec fn Circle.is_blamed(self, entries: [Entry], fault: Fault) -> Bool {
  require @rows.size > 0

  slides.blames(entries, fault, :no_focus, @rows[0])
    or any row in @rows { slides.blames(entries, fault, :out_of_range, row) }
}

// A slide's circle is all empty, or else all filled in from cells that are.
spec fn circle_is_right(entries: [Entry], sheet: Sheet, row: Int) -> Bool {
  opaque

  if sheet.has(row, :gap) {
    is_settled(entries, sheet, row) and every spot: Spot {
      if go_together(entries, gap_at(row), spot) {
        sheet.has(spot.row, spot.column) and has_inputs(entries, sheet, spot)
      }
    }
  } else {
    every spot: Spot {
      if go_together(entries, gap_at(row), spot) { not sheet.has(spot.row, spot.column) }
    }
  }
}

spec fn circles_are_right(entries: [Entry], sheet: Sheet) -> Bool {
  every row in 0..entries.size {
    if is_solved(entries, row) { circle_is_right(entries, sheet, row) }
  }
}

proof fn follower_is_placed(
  entries: [Entry],
  circle: Circle,
  before: Sheet,
  after: Sheet,
  at: Int,
) {
  require is_table(entries), circle.is_placed(entries, before, at), at < circle.rows.size
  require circle.is_ordered(entries), extends(after, before)
  require has_inputs(entries, before, gap_at(circle.rows[at])),
    after.at(circle.rows[at], :gap) is :known(_)
  require identical(
    after.at(circle.rows[at], :gap),
    cells.by_rule(entries, before, gap_at(circle.rows[at])),
  )

  claim circle.is_placed(entries, after, at + 1)

  prove every done in 1..=at { has_followed(entries, after, circle.rows[done]) } by {
    value_is_kept(entries, before, after, gap_at(circle.rows[done]))
  }
}

proof fn settled_circle_is_kept(entries: [Entry], before: Sheet, after: Sheet, row: Int) {
  require is_table(entries),
    extends(after, before),
    is_solved(entries, row),
    is_settled(entries, before, row)
  require every spot: Spot {
    if go_together(entries, gap_at(row), spot) {
      before.has(spot.row, spot.column) and has_inputs(entries, before, spot)
    }
  }

  claim is_settled(entries, after, row)

  prove every spot: Spot {
    if slides.feeds(entries, row, spot) or go_together(entries, gap_at(row), spot) {
      identical(after.at(spot.row, spot.column), before.at(spot.row, spot.column))
    }
  }

  prove every other in 0..entries.size {
    if follows(entries, row, gap_at(other)) {
      identical(after.at(other, :gap), before.at(other, :gap))
        and identical(
          cells.by_rule(entries, after, gap_at(other)),
          cells.by_rule(entries, before, gap_at(other)),
        )
    }
  } by {
    value_is_kept(entries, before, after, gap_at(other))
  }
}

proof fn circle_is_kept(entries: [Entry], before: Sheet, after: Sheet, row: Int) {
  require is_table(entries),
    extends(after, before),
    is_solved(entries, row),
    circle_is_right(entries, before, row)
  require every spot: Spot {
    if go_together(entries, gap_at(row), spot) {
      after.has(spot.row, spot.column) == before.has(spot.row, spot.column)
    }
  }

  claim circle_is_right(entries, after, row)

  if before.has(row, :gap) { settled_circle_is_kept(entries, before, after, row) }
}

proof fn filled_circle_extends(entries: [Entry], circle: Circle, before: Sheet, after: Sheet) {
  require circle.is_ready(entries, before), circle.is_filled(entries, before, after)

  claim extends(after, before)
  claim every spot: Spot {
    after.has(spot.row, spot.column) == (circle.has(spot) or before.has(spot.row, spot.column))
  }

  claim every spot: Spot {
    circle.has(spot) or identical(after.at(spot.row, spot.column), before.at(spot.row, spot.column))
  }
}

proof fn filled_circle_is_settled(entries: [Entry], circle: Circle, before: Sheet, after: Sheet) {
  require circle.is_whole(entries),
    circle.is_ready(entries, before),
    circle.is_filled(entries, before, after)

  claim is_settled(entries, after, circle.rows[0])

  filled_circle_extends(entries, circle, before, after)
}

proof fn filled_circle_has_origins(entries: [Entry], circle: Circle, before: Sheet, after: Sheet) {
  require circle.is_ready(entries, before), circle.is_filled(entries, before, after)
  require cells.faults_have_origins(entries, before)

  claim cells.faults_have_origins(entries, after)

  prove every row in circle.rows {
    if after.at(row, :gap) is :unresolved(fault) { cells.is_at_origin(entries, after, fault) }
  }
}

proof fn solved_circles_are_apart(entries: [Entry], a: Int, b: Int, spot: Spot) {
  require is_solved(entries, a), is_solved(entries, b)

  claim if go_together(entries, gap_at(a), spot) and go_together(entries, gap_at(b), spot) {
    a == b
  }

  dependence_is_transitive(entries, gap_at(a), spot, gap_at(b))
}

proof fn filling_a_circle_is_right(
  entries: [Entry],
  circle: Circle,
  before: Solution,
  after: Solution,
) {
  require is_table(entries), before.is_sound(entries), after.materials == before.materials
  require circle.is_whole(entries), circle.is_ready(entries, before.sheet)
  require circle.is_filled(entries, before.sheet, after.sheet)

  claim after.is_sound(entries), extends(after.sheet, before.sheet)
  claim every spot: Spot {
    not circle.has(spot) or after.sheet.has(spot.row, spot.column)
  }

  whole_circle_is_solved(entries, circle)
  filled_circle_extends(entries, circle, before.sheet, after.sheet)
  filled_circle_is_settled(entries, circle, before.sheet, after.sheet)
  filled_circle_has_origins(entries, circle, before.sheet, after.sheet)
  filling_keeps_other_circles(entries, before.sheet, after.sheet, circle.rows[0])
  prove every spot: Spot { not circle.has(spot) or is_moved(entries, spot) }
}

proof fn filling_keeps_other_circles(entries: [Entry], before: Sheet, after: Sheet, filled: Int) {
  require is_table(entries), extends(after, before), circles_are_right(entries, before)
  require is_solved(entries, filled), circle_is_right(entries, after, filled)
  require every spot: Spot {
    go_together(entries, gap_at(filled), spot)
      or after.has(spot.row, spot.column) == before.has(spot.row, spot.column)
  }

  claim circles_are_right(entries, after)

  prove every row in 0..entries.size {
    if is_solved(entries, row) and row != filled { circle_is_right(entries, after, row) }
  } by {
    prove every spot: Spot {
      if go_together(entries, gap_at(row), spot) { not go_together(entries, gap_at(filled), spot) }
    } by {
      solved_circles_are_apart(entries, row, filled, spot)
    }

    circle_is_kept(entries, before, after, row)
  }
}

proof fn filling_a_cell_keeps_circles(entries: [Entry], before: Sheet, after: Sheet, filled: Spot) {
  require is_table(entries), extends(after, before), circles_are_right(entries, before)
  require not is_moved(entries, filled),
    every spot: Spot {
      spot == filled or after.has(spot.row, spot.column) == before.has(spot.row, spot.column)
    }

  claim circles_are_right(entries, after)

  prove every row in 0..entries.size {
    if is_solved(entries, row) { circle_is_right(entries, after, row) }
  } by {
    circle_is_kept(entries, before, after, row)
  }
}

// All that a group needs from outside it is filled in.
spec fn has_outside_inputs(entries: [Entry], sheet: Sheet, group: [Step]) -> Bool {
  every spot: Spot {
    every input: Spot {
      if is_in(group, spot) and needs(entries, spot, input) {
        is_in(group, input) or sheet.has(input.row, input.column)
      }
    }
  }
}

proof fn circle_is_ready(
  entries: [Entry],
  sheet: Sheet,
  group: [Step],
  circle: Circle,
  empty: Spot,
) {
  require sheet.cells.size == 3 * entries.size, circles_are_right(entries, sheet)
  require circle.is_whole(entries), every spot: Spot { circle.has(spot) == is_in(group, spot) }
  require has_outside_inputs(entries, sheet, group),
    is_in(group, empty),
    not sheet.has(empty.row, empty.column)

  claim circle.is_ready(entries, sheet)

  whole_circle_is_solved(entries, circle)
}

// The slide may need any follower's motion, but a follower only needs those before it.
proof fn motions_are_known(
  entries: [Entry],
  sheet: Sheet,
  circle: Circle,
  motions: Map<Size, Motion>,
  at: Int,
) {
  require circle.is_ready(entries, sheet),
    circle.is_clear(entries, sheet),
    0 <= at < circle.rows.size
  require every index, row in circle.rows { 0 < at <= index or motions.has(row) }

  claim has_motions(entries, sheet, motions, circle.rows[at])
}
