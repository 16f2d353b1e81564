// Solves a slide together with its followers, which are the other cells in its circle.

part of solver

const max_followers = 3

// The rows of the gaps that move. The slide's is first, and each follower's is after any it needs.
data Circle { slide: Slide, rows: List<Size> }

// The circle that a group of steps makes, if it's one that a slide solves.
fn Table.circle_of(self, group: [Step]) -> Circle? {
  proved require is_group(@entries, group)

  claim if result is some(circle) {
    circle.is_whole(@entries) and every spot: Spot { circle.has(spot) == is_in(group, spot) }
  } else {
    has_no_solved_slide(@entries, group)
  }

  if group.size > 1 + max_followers {
    proof large_group_is_not_solved(@entries, group)
    return none
  }

  first = try group.find_where(step => @slide_at(step.cell) is not none)
  var followers = group.map(step => step.cell)
  leader = followers.remove(first)
  proof group_has_followers(@entries, group, first, followers)
  @ordered(locate(leader).0, try @slide_at(leader), followers)
}

// This is none if a follower is of the wrong kind, or some would be circular without the slide.
fn Table.ordered(self, row: Size, slide: Slide, followers: [Size]) -> Circle? {
  proved require row < @entries.size, identical(@entries[row].gap, :slide(slide))
  proved require lists_the_rest(@entries, Circle { slide, rows: [row] }, followers)

  claim if result is some(circle) {
    circle.is_whole(@entries) and circle.rows[0] == row
  } else {
    not is_solved(@entries, row)
  }

  var circle = Circle { slide, rows: [row] }, waiting = copy followers
  while not waiting.is_empty() {
    invariant lists_the_rest(@entries, circle, waiting), circle.rows.first() == row
    decreases waiting.size

    next = @next_follower(waiting) else {
      proof stuck_followers_are_not_solved(@entries, row, waiting)
      return none
    }

    circle.rows.push(locate(waiting.remove(next)).0)
  }

  circle
}

// The index of a cell that may follow, and needs none of those that are waiting.
fn Table.next_follower(self, waiting: [Size]) -> Size? {
  proved require every cell in waiting { cell < 3 * @entries.size }

  claim if result is some(at) {
    at < waiting.size and may_go_next(@entries, waiting, waiting[at])
  } else {
    every cell in waiting { not may_go_next(@entries, waiting, cell) }
  }

  for at, cell in waiting {
    (row, column) = locate(cell)
    if column is not :gap or @entries[row].gap is not :pickup(_) | :length(_) { continue }

    inputs = @inputs(cell)
    prove every other in waiting {
      inputs.has(other) == needs(@entries, spot_of(cell), spot_of(other))
    }

    if not waiting.any(other => inputs.has(other)) { return at }
  }

  none
}

fn Table.slide_at(self, cell: Size) -> Slide? {
  proved require cell < 3 * @entries.size

  (row, column) = locate(cell)
  if column is :gap and @entries[row].gap is :slide(slide) { slide } else { none }
}

// Gives each of a circle's gaps a number, or else gives them all one fault.
fn Table.solve_circle(self, edit sheet: Sheet, circle: Circle) {
  proved require circle.is_ready(@entries, sheet), cells.faults_have_origins(@entries, sheet)

  claim circle.is_filled(@entries, old sheet, sheet)

  @move_circle(edit sheet, circle) catch fault {
    value = Value.unresolved(fault).blaming(@gap_id(circle.rows[0]))
    prove if circle.meets(@entries, old sheet, fault) { fault.origin is not none }
    for at, row in circle.rows {
      invariant circle.keeps_the_rest(old sheet, sheet)
      invariant every done in 0..at { sheet.at(circle.rows[done], :gap) == value }

      sheet.cells[cell_at(row, :gap)] = value
    }
  }
}

fn Table.move_circle(self, edit sheet: Sheet, circle: Circle) {
  proved require circle.is_ready(@entries, sheet)

  claim circle.keeps_the_rest(old sheet, sheet)
  claim if succeeds {
    circle.is_clear(@entries, old sheet) and circle.is_placed(@entries, sheet, circle.rows.size)
  }

  claim if fails fault { circle.explains(@entries, old sheet, fault) }

  for row in circle.rows { @check_inputs(sheet, row) }

  position = @focusing_position(sheet, circle)
  sheet.fill(cell_at(circle.rows[0], :gap), Value.of(position))
  for at in 1..circle.rows.size {
    // Just the slide and the followers so far have been filled in.
    invariant circle.keeps_the_rest(old sheet, sheet), circle.is_placed(@entries, sheet, at)
    invariant extends(sheet, old sheet)
    invariant every index, each in circle.rows { sheet.has(each, :gap) == (index < at) }

    row = circle.rows[at]
    spec before = sheet
    prove has_inputs(@entries, sheet, gap_at(row))
    value = @evaluate(sheet, row, :gap) catch fault { :unresolved(fault) }
    if value is not :known(_) { fail Fault { cause: :out_of_range, origin: @gap_id(row) } }
    sheet.fill(cell_at(row, :gap), value)
    @note_noise(edit sheet, row, :gap)
    proof follower_is_placed(@entries, circle, before, sheet, at)
  }
}

fn Table.gap_id(self, row: Size) -> CellId {
  proved require row < @entries.size

  CellId { surface: @entries[row].id, column: :gap }
}

// Fails with the fault of the first of a gap's inputs that has one.
fn Table.check_inputs(self, sheet: Sheet, row: Size) {
  proved require row < @entries.size, sheet.cells.size == 3 * @entries.size

  claim if succeeds { meets_no_fault(@entries, sheet, row) }
  claim if fails fault { meets_fault(@entries, sheet, row, fault) }

  inputs = @inputs(cell_at(row, :gap))
  for cell in inputs.from..inputs.to {
    prove inputs.has(cell) == needs(@entries, gap_at(row), spot_of(cell))
    if inputs.has(cell) and sheet.cells[cell] is some(:unresolved(fault)) { fail fault }
  }
}

fn Table.focusing_position(self, sheet: Sheet, circle: Circle) -> F64 {
  proved require circle.is_ready(@entries, sheet), circle.is_clear(@entries, sheet)

  claim if succeeds {
    result.is_finite() and circle.slide.least <= result <= circle.slide.most
  }

  claim if fails fault { circle.causes(@entries, fault) }

  prove @entries[circle.rows[0]].rule(:gap).has_usable_numbers()
  prove links_are_placed(@entries, circle.rows[0], @entries[circle.rows[0]].rule(:gap))
  var motions = Map.of_pairs([(circle.rows[0], motion.sliding)])
  var least = circle.slide.least, most = circle.slide.most
  for at in 1..circle.rows.size {
    invariant every done in 0..at { motions.has(circle.rows[done]) }
    invariant circle.slide.least <= least, most <= circle.slide.most

    row = circle.rows[at]

    // The slide can only go where each follower has a number.
    moved = @follower_motion(sheet, motions, row)
    (low, high) = moved.finite_part(circle.slide.least, circle.slide.most)
      else fail Fault { cause: :out_of_range, origin: @gap_id(row) }
    least = max(least, low)
    most = min(most, high)
    motions[row] = moved
  }

  if least > most { fail unblamed_no_focus }
  proof motions_are_known(@entries, sheet, circle, motions, 0)
  path = light_path(sheet, motions, @place(circle.slide.target))
  travel.first_focus(path, least, most) else fail unblamed_no_focus
}

fn Table.follower_motion(self, sheet: Sheet, motions: Map<Size, Motion>, row: Size) -> Motion {
  proved require may_follow(@entries, gap_at(row)), has_motions(@entries, sheet, motions, row)

  claim succeeds

  match @entries[row].gap {
    :pickup(pickup) => {
      source = motion_of(sheet, motions, @place(pickup.source))
      source.scaled(pickup.scale).plus(Motion.fixed(Noisy.typed(pickup.offset)))
    }
    :length(length) => {
      var rest = Motion.fixed(Noisy.typed(length.total))
      for other in @place(length.from)..@place(length.to) {
        if other != row {
          rest = rest.plus(motion_of(sheet, motions, other).scaled(-1.0))
        }
      }

      rest
    }
    else => panic("a follower copies a gap or holds a length")
  }
}

// How a row's gap moves. `motions` has the rows of those that do.
fn motion_of(sheet: Sheet, motions: Map<Size, Motion>, row: Size) -> Motion {
  proved require motions.has(row) or has_number(sheet, row, :gap)

  claim succeeds

  motions.get(row) else Motion.fixed(Noisy.at(sheet, row, :gap))
}

fn light_path(sheet: Sheet, motions: Map<Size, Motion>, target: Size) -> LightPath {
  proved require target > 0,
    every row in 0..target {
      (row == 0 or has_number(sheet, row, :curvature))
        and (motions.has(row) or has_number(sheet, row, :gap))
        and has_number(sheet, row, :material)
    }

  claim succeeds

  is_from_infinity = not motions.has(0) and sheet.value(0, :gap) is :infinite
  var stages = List<Stage>()
  if not is_from_infinity {
    index = sheet.number(0, :material)
    stages.push(Stage.new(index, Noisy.typed(0.0), motion_of(sheet, motions, 0), index))
  }

  for row in 1..target {
    stages.push(
      Stage.new(
        sheet.number(row - 1, :material),
        Noisy.at(sheet, row, :curvature),
        motion_of(sheet, motions, row),
        sheet.number(row, :material),
      )
    )
  }

  LightPath { is_from_infinity, stages }
}
