// Recognizes a circle that a slide can solve, and puts its other cells, the followers, in order.

part of solver

const max_followers = 3

// The rows of the gaps that move. The slide's is first, and each follower's is after any it needs.
data Circle { slide: Slide, rows: List<Size> }

// The circle that a group of steps makes, if it's one that a slide solves.
fn Table.circle_of(self, group: [Step]) -> Circle? {
  proved require is_group(@entries, group)

  claim if result is some(circle) {
    circle.is_whole(@entries) and every spot: Spot { circle.has(spot) == is_in(group, spot) }
  } else {
    has_no_solved_slide(@entries, group)
  }

  if group.size > 1 + max_followers {
    proof large_group_is_not_solved(@entries, group)
    return none
  }

  first = try group.find_where(step => @slide_at(step.cell) is not none)
  var followers = group.map(step => step.cell)
  leader = followers.remove(first)
  proof group_has_followers(@entries, group, first, followers)
  @ordered(locate(leader).0, try @slide_at(leader), followers)
}

// This is none if a follower is of the wrong kind, or some would be circular without the slide.
fn Table.ordered(self, row: Size, slide: Slide, followers: [Size]) -> Circle? {
  proved require row < @entries.size, identical(@entries[row].gap, :slide(slide))
  proved require lists_the_rest(@entries, Circle { slide, rows: [row] }, followers)

  claim if result is some(circle) {
    circle.is_whole(@entries) and circle.rows[0] == row
  } else {
    not is_solved(@entries, row)
  }

  var circle = Circle { slide, rows: [row] }, waiting = copy followers
  while not waiting.is_empty() {
    invariant lists_the_rest(@entries, circle, waiting), circle.rows.first() == row
    decreases waiting.size

    next = @next_follower(waiting) else {
      proof stuck_followers_are_not_solved(@entries, row, waiting)
      return none
    }

    circle.rows.push(locate(waiting.remove(next)).0)
  }

  circle
}

// The index of a cell that may follow, and needs none of those that are waiting.
fn Table.next_follower(self, waiting: [Size]) -> Size? {
  proved require every cell in waiting { cell < 3 * @entries.size }

  claim if result is some(at) {
    at < waiting.size and may_go_next(@entries, waiting, waiting[at])
  } else {
    every cell in waiting { not may_go_next(@entries, waiting, cell) }
  }

  for at, cell in waiting {
    (row, column) = locate(cell)
    if column is not :gap or @entries[row].gap is not :pickup(_) | :length(_) { continue }

    inputs = @inputs(cell)
    prove every other in waiting {
      inputs.has(other) == needs(@entries, spot_of(cell), spot_of(other))
    }

    if not waiting.any(other => inputs.has(other)) { return at }
  }

  none
}

fn Table.slide_at(self, cell: Size) -> Slide? {
  proved require cell < 3 * @entries.size

  (row, column) = locate(cell)
  if column is :gap and @entries[row].gap is :slide(slide) { slide } else { none }
}
