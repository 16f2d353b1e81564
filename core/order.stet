// Puts a table's cells in an order in which they can be worked out, and finds the circular ones.
// This is Tarjan's search for strongly connected components. The graph library has one too, but
// proves nothing about its order, and has to store an edge for each cell that each solve reads.

part proofs/order

import ./rules { Column }

// The cells that one cell reads. They're those in `from..to` apart from `skipped`, in one column if
// that's given, and otherwise in all of them.
pub data Inputs { from: Size = 0, to: Size = 0, column: Column? = none, skipped: Size? = none }

pub inline fn Inputs.just(cell: Size) -> Inputs { Inputs { from: cell, to: cell + 1 } }

pub fn Inputs.has(self, cell: Size) -> Bool {
  if @column is some(column) and cell % Column.all.size != Int(column) { return false }
  @from <= cell < @to and @skipped != cell
}

// The steps `from..to` are this one's group: its cell, and any others in that cell's circle.
pub data Step { cell: Size, is_circular: Bool, from: Size, to: Size }

// An open cell has been met, but has no step yet. The numbers are indexes into `open` and `steps`.
type Mark = unseen | open(Size) | placed(Size)

// A visit to the cell at `start` in `open`, whose inputs below `next` have been searched. `lowest`
// is the first open cell that it's known to lead back to, and is past `start` if there's none.
data Visit { start: Size, next: Size, lowest: Size }

data Search {
  marks: List<Mark>,
  open: List<Size> = [],
  // The unfinished visits. They're kept in a list, since a chain of copies could overflow the
  // stack.
  path: List<Visit> = [],
  steps: List<Step> = [],
}

// Takes the inputs of each cell, and returns a step for each.
pub fn steps_for(inputs: [Inputs]) -> List<Step> {
  proved require are_cells(inputs)

  claim has_each_cell_once(inputs, result)
  claim every step in result { step.is_circular == depends_on(inputs, step.cell, step.cell) }
  claim has_inputs_first(inputs, result)
  claim every turn in 0..result.size { has_its_group(inputs, result, turn) }

  var search = Search { marks: List.filled(inputs.size, Mark.unseen) }
  search.steps.reserve(inputs.size)
  for cell in 0..inputs.size {
    // Each search from a new cell runs until nothing is open.
    invariant search.is_sound(inputs), search.path.is_empty()
    invariant every done in 0..cell { search.marks[done] is not :unseen }

    if search.marks[cell] is :unseen { search.enter(inputs, cell) }
    while not search.path.is_empty() {
      decreases (search.unseen(), search.path.size, search.unsearched(inputs))

      search.advance(inputs)
    }
  }

  prove every turn in 0..search.steps.size { has_its_group(inputs, search.steps, turn) } by {
    group_is_whole(search, inputs, turn)
  }

  search.steps
}

// Searches the latest visit's next input, or ends that visit if it has no more.
fn Search.advance(edit self, inputs: [Inputs]) {
  proved require @is_sound(inputs), @path.size > 0

  claim @is_sound(inputs), @has_seen_all_of(old self), @is_further_than(old self, inputs)

  visit = @path[@path.size - 1]
  wanted = inputs[@open[visit.start]]
  if visit.next >= wanted.to {
    if visit.lowest < visit.start { @join_caller(inputs) } else { @place_group(inputs) }
  } else if wanted.has(visit.next) and @marks[visit.next] is :unseen {
    @enter(inputs, visit.next)
  } else {
    @pass_input(inputs)
  }
}

fn Search.enter(edit self, inputs: [Inputs], cell: Size) {
  proved require @is_sound(inputs), cell < inputs.size, @marks[cell] is :unseen
  proved require if @path.last() is some(visit) { reads(inputs, @open[visit.start], cell) }

  claim @is_sound(inputs), @has_seen_all_of(old self)
  claim @marks[cell] is not :unseen, @unseen() < (old self).unseen()

  proof if @path.size > 0 { open_cells_lead_to(self, inputs, cell) }
  @marks[cell] = :open(@open.size)
  @path.push(Visit { start: @open.size, next: inputs[cell].from, lowest: @open.size + 1 })
  @open.push(cell)
}

// Moves past a cell that has been seen, or that isn't an input.
fn Search.pass_input(edit self, inputs: [Inputs]) {
  proved require @is_sound(inputs), @path.size > 0, @unsearched(inputs) > 0
  proved require if reads(inputs, @open[@latest().start], @latest().next) {
    @marks[@latest().next] is not :unseen
  }

  claim @is_sound(inputs), @marks == old @marks, @is_further_than(old self, inputs)

  edit visit = @path[@path.size - 1]
  if inputs[@open[visit.start]].has(visit.next) and @marks[visit.next] is :open(at) {
    proof open_cells_lead_to(old self, inputs, visit.next)
    visit.lowest = min(visit.lowest, at)
  }

  visit.next += 1
}

// Ends a visit that led back to an earlier cell, and so is in a circle with the visit before it.
fn Search.join_caller(edit self, inputs: [Inputs]) {
  proved require @is_sound(inputs), @path.size > 0, @unsearched(inputs) == 0
  proved require @latest().lowest < @latest().start

  claim @is_sound(inputs), @marks == old @marks, @path.size < old @path.size

  proof last_cell_leads_back_with_caller(self, inputs)
  visit = @path.remove(@path.size - 1)
  edit caller = @path[@path.size - 1]
  caller.lowest = min(caller.lowest, visit.lowest)
}

// Ends a visit that led to no earlier cell. Its cell and the open ones after it read only each
// other and cells that already have steps.
fn Search.place_group(edit self, inputs: [Inputs]) {
  proved require @is_sound(inputs), @path.size > 0, @unsearched(inputs) == 0
  proved require @latest().lowest >= @latest().start

  claim @is_sound(inputs), @has_seen_all_of(old self), @is_further_than(old self, inputs)

  visit = @path.remove(@path.size - 1)
  (from, to) = (@steps.size, @steps.size + @open.size - visit.start)
  for at in visit.start..@open.size {
    // The group's cells get their steps in order, and no other cell changes.
    invariant @has_placed(old self, at), @unseen() == (old self).unseen()

    @marks[@open[at]] = :placed(@steps.size)
    @steps.push(Step { cell: @open[at], is_circular: visit.lowest == visit.start, from, to })
  }

  @open.truncate(visit.start)
  proof placing_a_group_is_sound(old self, self, inputs)
}

pub spec fn are_cells(inputs: [Inputs]) -> Bool {
  every each in inputs { each.to <= inputs.size }
}

pub spec fn reads(inputs: [Inputs], cell: Int, input: Int) -> Bool {
  0 <= cell < inputs.size and 0 <= input < inputs[cell].to and inputs[cell].has(input)
}

// Unlike an Int, this has no limit in an `any`.
pub spec data Hops { count: Int }

// Whether a cell reads another, directly or through any number of others.
pub spec fn depends_on(inputs: [Inputs], cell: Int, source: Int) -> Bool {
  opaque

  any hops: Hops { reaches(inputs, cell, source, hops.count) }
}

pub spec fn reaches(inputs: [Inputs], cell: Int, source: Int, hops: Int) -> Bool {
  decreases max(hops, 0)

  if hops <= 0 { return reads(inputs, cell, source) }
  any next in 0..inputs.size {
    reads(inputs, cell, next) and reaches(inputs, next, source, hops - 1)
  }
}

pub spec fn has_each_cell_once(inputs: [Inputs], steps: [Step]) -> Bool {
  every cell in 0..inputs.size {
    any step in steps { step.cell == cell }
  }
    and every turn, step in steps {
      step.cell < inputs.size and every earlier in 0..turn { steps[earlier].cell != step.cell }
    }
}

// A cell that isn't circular comes after all that it reads.
pub spec fn has_inputs_first(inputs: [Inputs], steps: [Step]) -> Bool {
  every turn, step in steps {
    every input in 0..inputs.size {
      if reads(inputs, step.cell, input) and not step.is_circular {
        any earlier in 0..turn { steps[earlier].cell == input }
      }
    }
  }
}

pub spec fn share_a_group(inputs: [Inputs], a: Int, b: Int) -> Bool {
  a == b or (depends_on(inputs, a, b) and depends_on(inputs, b, a))
}

// A step's group is just its circle, and reads nothing that comes later.
pub spec fn has_its_group(inputs: [Inputs], steps: [Step], turn: Int) -> Bool {
  opaque

  step = steps.get(turn) else return false
  step.from <= turn < step.to <= steps.size and every at, other in steps {
    (step.from <= at < step.to) == share_a_group(inputs, step.cell, other.cell)
      and every member in step.from..step.to {
        at < step.to or not reads(inputs, steps[member].cell, other.cell)
      }
  }
}
