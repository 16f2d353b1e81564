// Solves a slide together with its followers, which are the other cells in its circle.

part of solver

const max_followers = 3

// The rows of the gaps that move. The slide's is first, and each follower's is after any it needs.
data Circle { slide: Slide, rows: List<Size> }

// The circle that a group of steps makes, if it's one that a slide solves.
fn Table.circle_of(self, inputs: [Inputs], group: [Step]) -> Circle? {
  if group.size > 1 + max_followers { return none }

  first = try group.find_where(step => @slide_at(step.cell) is not none)
  var waiting = group.map(step => step.cell)
  leader = waiting.remove(first)
  var rows: List<Size> = [locate(leader).0]
  while not waiting.is_empty() {
    next = try waiting.find_where(
      cell => @may_follow(cell) and not waiting.any(other => inputs[cell].has(other))
    )
    rows.push(locate(waiting.remove(next)).0)
  }

  Circle { slide: try @slide_at(leader), rows }
}

fn Table.slide_at(self, cell: Size) -> Slide? {
  (row, column) = locate(cell)
  if column is :gap and @entries[row].gap is :slide(slide) { slide } else { none }
}

fn Table.may_follow(self, cell: Size) -> Bool {
  (row, column) = locate(cell)
  column is :gap and @entries[row].gap is :pickup(_) | :length(_)
}

// Gives each of a circle's gaps a number, or else gives them all one fault.
fn Table.solve_circle(self, edit sheet: Sheet, circle: Circle) {
  @move_circle(edit sheet, circle) catch fault {
    value = Value.unresolved(fault).blaming(@gap_id(circle.rows[0]))
    for row in circle.rows { sheet.cells[cell_at(row, :gap)] = value }
  }
}

fn Table.move_circle(self, edit sheet: Sheet, circle: Circle) {
  for row in circle.rows { check_inputs(sheet, @inputs(cell_at(row, :gap))) }

  position = @focusing_position(sheet, circle)
  for at, row in circle.rows {
    value = if at == 0 { Value.of(position) } else { @evaluate(sheet, row, :gap) }
    if value is not :known(_) { fail Fault { cause: :out_of_range, origin: @gap_id(row) } }
    sheet.fill(cell_at(row, :gap), value)
  }
}

fn Table.gap_id(self, row: Size) -> CellId { CellId { surface: @entries[row].id, column: :gap } }

// Fails with the fault of the first input that has one.
fn check_inputs(sheet: Sheet, inputs: Inputs) {
  for cell in inputs.from..inputs.to {
    if inputs.has(cell) and sheet.cells[cell] is some(:unresolved(fault)) { fail fault }
  }
}

fn Table.focusing_position(self, sheet: Sheet, circle: Circle) -> F64 {
  var motions = Map.of_pairs([(circle.rows[0], motion.sliding)])
  var least = circle.slide.least, most = circle.slide.most
  for row in circle.rows[1..] {
    // The slide can only go where each follower has a number.
    moved = @follower_motion(sheet, motions, row)
    (low, high) = moved.finite_part(circle.slide.least, circle.slide.most)
      else fail Fault { cause: :out_of_range, origin: @gap_id(row) }
    least = max(least, low)
    most = min(most, high)
    motions[row] = moved
  }

  if least > most { fail unblamed_no_focus }
  path = light_path(sheet, motions, @place(circle.slide.target))
  travel.first_focus(path, least, most) else fail unblamed_no_focus
}

fn Table.follower_motion(self, sheet: Sheet, motions: Map<Size, Motion>, row: Size) -> Motion {
  match @entries[row].gap {
    :pickup(pickup) => {
      source = motion_of(sheet, motions, @place(pickup.source))
      source.scaled(pickup.scale).plus(Motion.fixed(pickup.offset))
    }
    :length(length) => {
      var rest = Motion.fixed(length.total)
      for other in @place(length.from)..@place(length.to) {
        if other != row {
          rest = rest.plus(motion_of(sheet, motions, other).scaled(-1.0))
        }
      }

      rest
    }
    else => panic("a follower copies a gap or holds a length")
  }
}

// How a row's gap moves. `motions` has the rows of those that do.
fn motion_of(sheet: Sheet, motions: Map<Size, Motion>, row: Size) -> Motion {
  motions.get(row) else Motion.fixed(sheet.number(row, :gap))
}

fn light_path(sheet: Sheet, motions: Map<Size, Motion>, target: Size) -> LightPath {
  is_from_infinity = not motions.has(0) and sheet.value(0, :gap) is :infinite
  var stages = List<Stage>()
  if not is_from_infinity {
    index = sheet.number(0, :material)
    stages.push(Stage.new(index, 0.0, motion_of(sheet, motions, 0), index))
  }

  for row in 1..target {
    stages.push(
      Stage.new(
        sheet.number(row - 1, :material),
        sheet.number(row, :curvature),
        motion_of(sheet, motions, row),
        sheet.number(row, :material),
      )
    )
  }

  LightPath { is_from_infinity, stages }
}
