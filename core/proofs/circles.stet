// Why `circle_of` finds just the circles that the model says a slide solves.

part of solver

spec fn is_in(group: [Step], spot: Spot) -> Bool {
  any step in group { step.cell == cell_of(spot) }
}

// The steps are for just the cells of one circle, or for one cell that's in none.
spec fn is_group(entries: [Entry], group: [Step]) -> Bool {
  every at, step in group {
    step.cell < 3 * entries.size and every earlier in 0..at { group[earlier].cell != step.cell }
  }
    and every spot: Spot {
      every other: Spot {
        if is_in(group, spot) { is_in(group, other) == go_together(entries, spot, other) }
      }
    }
}

spec fn has_no_solved_slide(entries: [Entry], group: [Step]) -> Bool {
  every row in 0..entries.size { not (is_in(group, gap_at(row)) and is_solved(entries, row)) }
}

spec fn Circle.has(self, spot: Spot) -> Bool {
  spot.column is :gap and any row in @rows { row == spot.row }
}

// The first row has the slide, and each of the others may follow those before it.
spec fn Circle.is_ordered(self, entries: [Entry]) -> Bool {
  1 <= @rows.size <= 4
    and @rows[0] < entries.size
    and identical(entries[@rows[0]].gap, :slide(@slide))
    and every at in 1..@rows.size {
      may_follow(entries, gap_at(@rows[at]))
        and every earlier in 0..at { @rows[earlier] != @rows[at] }
        and every later in at..@rows.size {
          not needs(entries, gap_at(@rows[at]), gap_at(@rows[later]))
        }
    }
}

spec fn Circle.is_whole(self, entries: [Entry]) -> Bool {
  @is_ordered(entries)
    and every spot: Spot { @has(spot) == go_together(entries, gap_at(@rows[0]), spot) }
}

pub proof fn need_is_dependence(entries: [Entry], spot: Spot, source: Spot) {
  claim if needs(entries, spot, source) { depends(entries, spot, source) }
}

proof fn chains_join(entries: [Entry], a: Spot, b: Spot, c: Spot, first: Int, second: Int) {
  require first >= 0, second >= 0
  require cells.needs_through(entries, a, b, first), cells.needs_through(entries, b, c, second)
  decreases first

  claim cells.needs_through(entries, a, c, first + second + 1)

  if first > 0 {
    prove every next: Spot {
      if cells.needs_through(entries, next, b, first - 1) {
        cells.needs_through(entries, next, c, first + second)
      }
    } by {
      chains_join(entries, next, b, c, first - 1, second)
    }
  }
}

pub proof fn dependence_is_transitive(entries: [Entry], a: Spot, b: Spot, c: Spot) {
  claim if depends(entries, a, b) and depends(entries, b, c) { depends(entries, a, c) }

  prove every to_b: order.Hops {
    every to_c: order.Hops {
      if cells.needs_through(entries, a, b, to_b.count)
          and cells.needs_through(entries, b, c, to_c.count) {
        depends(entries, a, c)
      }
    }
  } by {
    (first, second) = (max(to_b.count, 0), max(to_c.count, 0))
    chains_join(entries, a, b, c, first, second)
  }
}

pub proof fn followers_depend_on_themselves(entries: [Entry], spot: Spot) {
  claim if is_moved(entries, spot) { is_slide(entries, spot) or is_circular(entries, spot) }

  prove every row in 0..entries.size {
    if follows(entries, row, spot) { is_circular(entries, spot) }
  } by {
    dependence_is_transitive(entries, spot, gap_at(row), spot)
  }
}

proof fn three_are_few(entries: [Entry], row: Int, a: Spot, b: Spot, c: Spot) {
  require every spot: Spot {
    not follows(entries, row, spot) or spot == a or spot == b or spot == c
  }

  claim slides.has_few_followers(entries, row)
}

pub proof fn lone_slide_is_moved(entries: [Entry], spot: Spot) {
  require is_slide(entries, spot), not is_circular(entries, spot)

  claim is_moved(entries, spot)

  prove every other: Spot { not follows(entries, spot.row, other) } by {
    dependence_is_transitive(entries, spot, other, spot)
  }
}

proof fn large_group_is_not_solved(entries: [Entry], group: [Step]) {
  require is_group(entries, group), group.size > 4

  claim has_no_solved_slide(entries, group)

  prove every row in 0..entries.size {
    if is_in(group, gap_at(row)) { not slides.has_few_followers(entries, row) }
  } by {
    prove every step in group { is_in(group, spot_of(step.cell)) }
    five_are_too_many(
      entries,
      row,
      spot_of(group[0].cell),
      spot_of(group[1].cell),
      spot_of(group[2].cell),
      spot_of(group[3].cell),
      spot_of(group[4].cell),
    )
  }
}

proof fn five_are_too_many(
  entries: [Entry],
  row: Int,
  a: Spot,
  b: Spot,
  c: Spot,
  d: Spot,
  e: Spot,
) {
  require a != b, a != c, a != d, a != e, b != c, b != d, b != e, c != d, c != e, d != e
  require go_together(entries, gap_at(row), a), go_together(entries, gap_at(row), b)
  require go_together(entries, gap_at(row), c), go_together(entries, gap_at(row), d)
  require go_together(entries, gap_at(row), e)

  claim not slides.has_few_followers(entries, row)
}

// Among three followers, a chain of four has to meet itself.
proof fn followers_make_no_long_chain(
  entries: [Entry],
  row: Int,
  a: Spot,
  b: Spot,
  c: Spot,
  d: Spot,
) {
  require follows(entries, row, a),
    follows(entries, row, b),
    follows(entries, row, c),
    follows(entries, row, d)
  require needs(entries, a, b), needs(entries, b, c), needs(entries, c, d)

  claim not is_solved(entries, row)

  fixed = typed(entries, row)
  typing_keeps_other_needs(entries, row, a, b)
  typing_keeps_other_needs(entries, row, b, c)
  need_is_dependence(fixed, a, b)
  need_is_dependence(fixed, b, c)
  need_is_dependence(fixed, c, d)
  dependence_is_transitive(fixed, a, b, c)
  dependence_is_transitive(fixed, a, c, d)
}

spec fn may_go_next(entries: [Entry], waiting: [Size], cell: Int) -> Bool {
  may_follow(entries, spot_of(cell))
    and every other in waiting { not needs(entries, spot_of(cell), spot_of(other)) }
}

proof fn stuck_followers_are_not_solved(entries: [Entry], row: Int, waiting: [Size]) {
  require waiting.size > 0, every cell in waiting { not may_go_next(entries, waiting, cell) }
  require every cell in waiting { follows(entries, row, spot_of(cell)) }

  claim not is_solved(entries, row)

  if is_solved(entries, row) {
    a = waiting[0]
    if waiting.first_where(next => needs(entries, spot_of(a), spot_of(next))) is some(b)
        and waiting.first_where(next => needs(entries, spot_of(b), spot_of(next))) is some(c)
        and waiting.first_where(next => needs(entries, spot_of(c), spot_of(next))) is some(d) {
      followers_make_no_long_chain(entries, row, spot_of(a), spot_of(b), spot_of(c), spot_of(d))
    }
  }
}

// The circle is in order so far, and its other cells are waiting, each once.
spec fn lists_the_rest(entries: [Entry], circle: Circle, waiting: [Size]) -> Bool {
  circle.is_ordered(entries)
    and circle.rows.size + waiting.size <= 4
    and every at, cell in waiting {
      cell < 3 * entries.size
        and follows(entries, circle.rows[0], spot_of(cell))
        and not circle.has(spot_of(cell))
        and every earlier in 0..at { waiting[earlier] != cell }
        and every done in 1..circle.rows.size {
          not needs(entries, gap_at(circle.rows[done]), spot_of(cell))
        }
    }
    and every row in circle.rows { go_together(entries, gap_at(circle.rows[0]), gap_at(row)) }
    and every spot: Spot {
      if follows(entries, circle.rows[0], spot) {
        circle.has(spot) or any cell in waiting { cell == cell_of(spot) }
      }
    }
}

proof fn group_has_followers(entries: [Entry], group: [Step], first: Size, followers: [Size]) {
  require is_group(entries, group),
    first < group.size <= 4,
    is_slide(entries, spot_of(group[first].cell))
  require followers == group.map(step => step.cell).without(first)

  spec row = locate(group[first].cell).0
  claim entries[row].gap is :slide(slide)
    and lists_the_rest(entries, Circle { slide, rows: [row] }, followers)
  claim every spot: Spot {
    is_in(group, spot) == go_together(entries, gap_at(row), spot)
  }

  claim is_solved(entries, row) or has_no_solved_slide(entries, group)
}

// With the slide typed, only a later follower leads to a follower.
proof fn chains_lead_back(entries: [Entry], circle: Circle, spot: Spot, at: Int, count: Int) {
  require circle.is_whole(entries), 1 <= at < circle.rows.size
  require depends(entries, gap_at(circle.rows[0]), spot)
  require cells.needs_through(typed(entries, circle.rows[0]), spot, gap_at(circle.rows[at]), count)
  decreases max(count, 0)

  claim any later in at + 1..circle.rows.size { spot == gap_at(circle.rows[later]) }

  (leader, fixed) = (gap_at(circle.rows[0]), typed(entries, circle.rows[0]))
  if count <= 0 {
    needs_lead_back(entries, circle, spot, at)
  } else {
    prove every next: Spot {
      if needs(fixed, spot, next)
          and cells.needs_through(fixed, next, gap_at(circle.rows[at]), count - 1) {
        any later in at + 1..circle.rows.size { spot == gap_at(circle.rows[later]) }
      }
    } by {
      need_is_dependence(entries, spot, next)
      dependence_is_transitive(entries, leader, spot, next)
      chains_lead_back(entries, circle, next, at, count - 1)
      prove every between in at + 1..circle.rows.size {
        if next == gap_at(circle.rows[between]) {
          any later in at + 1..circle.rows.size { spot == gap_at(circle.rows[later]) }
        }
      } by {
        needs_lead_back(entries, circle, spot, between)
      }
    }
  }
}

proof fn typing_keeps_other_needs(entries: [Entry], row: Int, spot: Spot, other: Spot) {
  claim needs(typed(entries, row), spot, other)
    == (spot != gap_at(row) and needs(entries, spot, other))

  prove every id: SurfaceId { place_in(typed(entries, row), id) == place_in(entries, id) }
}

proof fn needs_lead_back(entries: [Entry], circle: Circle, spot: Spot, at: Int) {
  require circle.is_whole(entries), 1 <= at < circle.rows.size
  require depends(entries, gap_at(circle.rows[0]), spot)
  require needs(typed(entries, circle.rows[0]), spot, gap_at(circle.rows[at]))

  claim any later in at + 1..circle.rows.size { spot == gap_at(circle.rows[later]) }

  (leader, follower) = (gap_at(circle.rows[0]), gap_at(circle.rows[at]))
  need_is_dependence(entries, spot, follower)
  dependence_is_transitive(entries, spot, follower, leader)
}

proof fn whole_circle_is_solved(entries: [Entry], circle: Circle) {
  require circle.is_whole(entries)

  claim is_solved(entries, circle.rows[0])

  (rows, last) = (circle.rows, circle.rows.size - 1)
  three_are_few(
    entries,
    rows[0],
    gap_at(rows[min(1, last)]),
    gap_at(rows[min(2, last)]),
    gap_at(rows[last]),
  )
  prove every at in 1..rows.size { not is_circular(typed(entries, rows[0]), gap_at(rows[at])) } by {
    follower = gap_at(rows[at])
    prove every hops: order.Hops {
      if cells.needs_through(typed(entries, rows[0]), follower, follower, hops.count) { false }
    } by {
      chains_lead_back(entries, circle, follower, at, hops.count)
    }
  }
}
