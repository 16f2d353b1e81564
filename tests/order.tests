import graph { Graph }
import random
import /core/order { Inputs, steps_for }
import /core/rules { Column }

test "the search finds the same circles as the graph library" (seed: u64) {
  var rng = random.new(seed), inputs = List<Inputs>()
  size = 1 + rng.below(30)
  for _ in 0..size {
    from = rng.below(size)
    inputs.push(Inputs {
      from,
      to: min(from + rng.below(5), size),
      column: Column.all.get(rng.below(6)),
      skipped: rng.below(size),
    })
  }

  reads = Graph.of(inputs, (edit edges, wanted) => {
    for cell in 0..size {
      if wanted.has(cell) { edges.add(cell) }
    }
  })

  (steps, cycles) = (steps_for(inputs), reads.cycles())
  found = steps.sorted_by(step => step.cell).map(step => step.is_circular)
  expect found == cycles.map(cycle => cycle is not none)

  for step in steps {
    for turn, other in steps {
      shares_circle = step.is_circular and cycles[other.cell] == cycles[step.cell]
      expect (step.from <= turn < step.to) == (other == step or shares_circle)
      expect turn < step.to or not inputs[step.cell].has(other.cell)
    }
  }
}
