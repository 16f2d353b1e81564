// What stays true during the search, and why.

part of order

spec fn Search.is_sound(self, inputs: [Inputs]) -> Bool {
  are_cells(inputs)
    and @marks.size == inputs.size
    and @marks_match()
    and @steps_are_right(inputs)
    and are_grouped(inputs, @steps)
    and @open_is_a_chain(inputs)
    and (if @path.size == 0 { @open.size == 0 } else { @path[0].start == 0 })
    and every depth, visit in @path { @visit_is_sound(inputs, visit, @end_of(depth)) }
    and every depth, visit in @path {
      every earlier in 0..depth { @path[earlier].start < visit.start }
    }
}

spec fn Search.marks_match(self) -> Bool {
  every at, cell in @open {
    cell < @marks.size and @marks[cell] is :open(mark) and mark == at
  }
    and every turn, step in @steps {
      step.cell < @marks.size and @marks[step.cell] is :placed(mark) and mark == turn
    }
    and every cell, mark in @marks {
      match mark {
        :unseen => true
        :open(at) => at < @open.size and @open[at] == cell
        :placed(turn) => turn < @steps.size and @steps[turn].cell == cell
      }
    }
}

spec fn Search.steps_are_right(self, inputs: [Inputs]) -> Bool {
  every turn, step in @steps {
    step.is_circular == depends_on(inputs, step.cell, step.cell) and every input, mark in @marks {
      if reads(inputs, step.cell, input) {
        mark is :placed(other) and other < step.to and (step.is_circular or other < turn)
      }
    }
  }
}

// The steps are cut into runs, in each of which the cells all depend on each other.
spec fn are_grouped(inputs: [Inputs], steps: [Step]) -> Bool {
  opaque

  every turn, step in steps {
    step.from <= turn < step.to <= steps.size and every other in step.from..step.to {
      steps[other].from == step.from
        and steps[other].to == step.to
        and share_a_group(inputs, step.cell, steps[other].cell)
    }
  }
}

spec fn Search.open_is_a_chain(self, inputs: [Inputs]) -> Bool {
  every at, cell in @open {
    every earlier in 0..at { depends_on(inputs, @open[earlier], cell) }
  }
}

// A visit answers for the open cells from its own up to the next visit's.
spec fn Search.end_of(self, depth: Int) -> Int {
  if 0 <= depth + 1 < @path.size { @path[depth + 1].start } else { @open.size }
}

// The visit's cells lead back to `lowest`, and no input that's been searched leads further back.
spec fn Search.visit_is_sound(self, inputs: [Inputs], visit: Visit, end: Int) -> Bool {
  visit.start < end <= @open.size
    and (if visit.lowest <= visit.start {
      depends_on(inputs, @open[end - 1], @open[visit.lowest])
    } else {
      end == visit.start + 1
    })
    and every at in visit.start..end {
      every input, mark in @marks {
        if reads(inputs, @open[at], input) and (at > visit.start or input < visit.next) {
          mark is :placed(_) or (mark is :open(other) and other >= visit.lowest)
        }
      }
    }
}

spec fn Search.latest(self) -> Visit {
  require @path.size > 0

  @path[@path.size - 1]
}

// The cells of the latest visit in `before` now have steps, up to `end` in its `open`.
spec fn Search.has_placed(self, before: Search, end: Int) -> Bool {
  require before.path.size > 0

  visit = before.latest()
  shift = before.steps.size - visit.start
  visit.start <= end <= before.open.size
    and @marks.size == before.marks.size
    and @steps.size == end + shift
    and every turn, step in @steps {
      if turn < before.steps.size {
        step == before.steps[turn]
      } else {
        step.cell == before.open[turn - shift]
          and step.is_circular == (visit.lowest == visit.start)
          and step.from == before.steps.size
          and step.to == before.open.size + shift
      }
    }
    and every cell, mark in @marks {
      if before.marks[cell] is :open(at) and visit.start <= at < end {
        mark is :placed(turn) and turn == at + shift
      } else {
        mark == before.marks[cell]
      }
    }
}

spec fn Search.has_seen_all_of(self, before: Search) -> Bool {
  @marks.size == before.marks.size
    and every cell, mark in @marks { mark is not :unseen or before.marks[cell] is :unseen }
}

spec fn Search.unseen(self) -> Int { @marks.count(mark => mark is :unseen) }

// How many cells the latest visit has yet to look at.
spec fn Search.unsearched(self, inputs: [Inputs]) -> Int {
  visit = @path.last() else return 0
  cell = @open.get(visit.start) else return 0
  wanted = inputs.get(cell) else return 0
  max(wanted.to - visit.next, 0)
}

spec fn Search.is_further_than(self, before: Search, inputs: [Inputs]) -> Bool {
  if @unseen() != before.unseen() { return @unseen() < before.unseen() }
  if @path.size != before.path.size { return @path.size < before.path.size }
  @unsearched(inputs) < before.unsearched(inputs)
}

proof fn reaching_is_depending(inputs: [Inputs], cell: Int, source: Int, hops: Hops) {
  require reaches(inputs, cell, source, hops.count)

  claim depends_on(inputs, cell, source)
}

proof fn hops_add_up(inputs: [Inputs], a: Int, b: Int, c: Int, first: Int, second: Int) {
  require first >= 0, second >= 0, reaches(inputs, a, b, first), reaches(inputs, b, c, second)
  decreases first

  claim reaches(inputs, a, c, first + second + 1)

  if first > 0 {
    prove every next in 0..inputs.size {
      if reaches(inputs, next, b, first - 1) { reaches(inputs, next, c, first + second) }
    } by {
      hops_add_up(inputs, next, b, c, first - 1, second)
    }
  }
}

proof fn depending_is_transitive(inputs: [Inputs], a: Int, b: Int, c: Int) {
  claim if depends_on(inputs, a, b) and depends_on(inputs, b, c) { depends_on(inputs, a, c) }

  prove every to_b: Hops {
    every to_c: Hops {
      if reaches(inputs, a, b, to_b.count) and reaches(inputs, b, c, to_c.count) {
        depends_on(inputs, a, c)
      }
    }
  } by {
    (first, second) = (max(to_b.count, 0), max(to_c.count, 0))
    hops_add_up(inputs, a, b, c, first, second)
  }
}

// Every open cell leads to the one that's being visited, and so to its inputs.
proof fn open_cells_lead_to(search: Search, inputs: [Inputs], input: Size) {
  require search.is_sound(inputs), search.path.size > 0
  require reads(inputs, search.open[search.latest().start], input)

  claim every cell in search.open { depends_on(inputs, cell, input) }

  (visit, last) = (search.latest(), search.open[search.open.size - 1])
  reaching_is_depending(inputs, search.open[visit.start], input, Hops { count: 0 })
  if visit.lowest <= visit.start {
    depending_is_transitive(inputs, last, search.open[visit.lowest], input)
  }
}

proof fn last_cell_leads_back_with_caller(search: Search, inputs: [Inputs]) {
  require search.is_sound(inputs),
    search.path.size > 1,
    search.latest().lowest < search.latest().start

  spec caller = search.path[search.path.size - 2]
  spec last = search.open[search.open.size - 1]
  claim if caller.lowest <= caller.start { depends_on(inputs, last, search.open[caller.lowest]) }

  if caller.lowest <= caller.start {
    (visit, open) = (search.latest(), search.open)
    depending_is_transitive(inputs, last, open[visit.lowest], open[visit.start - 1])
  }
}

// A cell that reads only placed cells can't reach any other kind.
proof fn only_placed_cells_are_reached(
  search: Search,
  inputs: [Inputs],
  cell: Int,
  source: Int,
  hops: Int,
) {
  require search.marks.size == inputs.size, search.marks_match(), search.steps_are_right(inputs)
  require every input, mark in search.marks { mark is :placed(_) or not reads(inputs, cell, input) }
  require 0 <= source < inputs.size, search.marks[source] is not :placed(_)
  decreases max(hops, 0)

  claim not reaches(inputs, cell, source, hops)

  if hops > 0 {
    prove every next in 0..inputs.size {
      if reads(inputs, cell, next) { not reaches(inputs, next, source, hops - 1) }
    } by {
      only_placed_cells_are_reached(search, inputs, next, source, hops - 1)
    }
  }
}

proof fn circle_is_found(search: Search, inputs: [Inputs], at: Int) {
  require search.is_sound(inputs), search.path.size > 0, search.unsearched(inputs) == 0
  require search.latest().lowest >= search.latest().start,
    search.latest().start <= at < search.open.size

  spec visit = search.latest()
  spec cell = search.open[at]
  claim depends_on(inputs, cell, cell) == (visit.lowest == visit.start)

  if visit.lowest == visit.start {
    (first, last) = (search.open[visit.start], search.open[search.open.size - 1])
    depending_is_transitive(inputs, cell, last, first)
  } else {
    prove every hops: Hops { not reaches(inputs, cell, cell, hops.count) } by {
      only_placed_cells_are_reached(search, inputs, cell, cell, hops.count)
    }
  }
}

proof fn placing_a_group_is_sound(before: Search, after: Search, inputs: [Inputs]) {
  require before.is_sound(inputs), before.path.size > 0, before.unsearched(inputs) == 0
  require before.latest().lowest >= before.latest().start,
    after.has_placed(before, before.open.size)
  require after.open == before.open[..before.latest().start]
  require after.path == before.path[..before.path.size - 1]

  claim after.is_sound(inputs)

  visit = before.latest()
  prove every at in visit.start..before.open.size {
    depends_on(inputs, before.open[at], before.open[at]) == (visit.lowest == visit.start)
  } by {
    circle_is_found(before, inputs, at)
  }

  shift = before.steps.size - visit.start
  prove every a in before.steps.size..after.steps.size {
    every b in before.steps.size..after.steps.size {
      share_a_group(inputs, after.steps[a].cell, after.steps[b].cell)
    }
  } by {
    group_is_connected(before, inputs, a - shift, b - shift)
    group_is_connected(before, inputs, b - shift, a - shift)
  }
}

proof fn group_is_connected(search: Search, inputs: [Inputs], a: Int, b: Int) {
  require search.is_sound(inputs), search.path.size > 0
  require search.latest().lowest >= search.latest().start
  require search.latest().start <= a < search.open.size,
    search.latest().start <= b < search.open.size

  claim a == b or depends_on(inputs, search.open[a], search.open[b])

  (first, last) = (search.open[search.latest().start], search.open[search.open.size - 1])
  depending_is_transitive(inputs, search.open[a], last, first)
}

proof fn no_later_group_is_reached(
  search: Search,
  inputs: [Inputs],
  turn: Int,
  later: Int,
  hops: Int,
) {
  require search.marks.size == inputs.size, search.marks_match(), search.steps_are_right(inputs)
  require are_grouped(inputs, search.steps)
  require 0 <= turn < search.steps.size, search.steps[turn].to <= later < search.steps.size
  decreases max(hops, 0)

  spec cell = search.steps[turn].cell
  spec source = search.steps[later].cell
  claim not reaches(inputs, cell, source, hops)

  if hops > 0 {
    prove every next in 0..inputs.size {
      if reads(inputs, cell, next) { not reaches(inputs, next, source, hops - 1) }
    } by {
      if search.marks[next] is :placed(other) {
        no_later_group_is_reached(search, inputs, other, later, hops - 1)
      }
    }
  }
}

proof fn group_is_whole(search: Search, inputs: [Inputs], turn: Int) {
  require search.marks.size == inputs.size, search.marks_match(), search.steps_are_right(inputs)
  require are_grouped(inputs, search.steps), 0 <= turn < search.steps.size

  claim has_its_group(inputs, search.steps, turn)

  steps = search.steps
  prove every a, step in steps {
    every b in step.to..steps.size { not depends_on(inputs, step.cell, steps[b].cell) }
  } by {
    prove every hops: Hops { not reaches(inputs, step.cell, steps[b].cell, hops.count) } by {
      no_later_group_is_reached(search, inputs, a, b, hops.count)
    }
  }
}
