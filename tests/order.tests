import graph { Graph }
import random
import /core/order { Inputs, steps_for }
import /core/rules { Column }

test "the search finds the same circles as the graph library" (seed: u64) {
  var rng = random.new(seed), inputs = List<Inputs>()
  size = 1 + rng.below(30)
  for _ in 0..size {
    from = rng.below(size)
    inputs.push(Inputs {
      from,
      to: min(from + rng.below(5), size),
      column: Column.all.get(rng.below(6)),
      skipped: rng.below(size),
    })
  }

  reads = Graph.of(inputs, (edit edges, wanted) => {
    for cell in 0..size {
      if wanted.has(cell) { edges.add(cell) }
    }
  })

  found = steps_for(inputs).sorted_by(step => step.cell).map(step => step.is_circular)
  expect found == reads.cycles().map(cycle => cycle is not none)
}
