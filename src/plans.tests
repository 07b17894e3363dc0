import random

fn pick(edit rng: random.Rng, choices: [F64]) -> F64 { choices[rng.below(choices.size)] }

fn every_plan(nodes: [Node], first: Size) -> List<Totals> {
  var plans: List<Totals> = [Totals { bits: nodes[first].bits, effort: nodes[first].effort }]
  for is_on_yes in [true, false] {
    var sequels: List<Totals> = [Totals {}]
    for at, node in nodes {
      if node.link == Link { parent: first, is_on_yes } { sequels.append(every_plan(nodes, at)) }
    }

    plans = plans.flat_map(plan => sequels.map(sequel => plan.plus(sequel)))
  }

  plans
}

test "the best rate is that of the best plan, however unequal the efforts are" (seed: u64) {
  var rng = random.new(seed)
  for _ in 0..50 {
    nodes = List.filled_by(1 + rng.below(12), at => Node {
      link: if at > 0 {
        Link { parent: rng.below(at), is_on_yes: rng.below(2) == 0 }
      } else {
        none
      },
      bits: rng.float() * pick(edit rng, [0.0, 1e-17, 1e-3, 1.0]),
      effort: (1.0 + rng.float()) * pick(edit rng, [1.0, 1.0, 10.0, 1e18]),
    })

    best = every_plan(nodes, 0).map(plan => plan.bits / plan.effort).max() else panic("no plan")
    expect (best_rate(nodes) - best).abs() <= best * 1e-13
  }
}
