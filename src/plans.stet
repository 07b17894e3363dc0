// Finds the rate of a question's best plan. A plan is the question, with at most one follow-up for
// a yes and at most one for a no, each with a plan of its own.

// A question that a plan may include. Its bits and effort allow for how likely it is to be reached.
pub data Node { link: Link?, bits: F64, effort: F64 }

// A parent is a position in the list of nodes. The plan's first question is at 0, and has no link.
pub data Link { parent: Size, is_on_yes: Bool }

pub spec fn has_parents_first(nodes: [Node]) -> Bool {
  every at, node in nodes {
    if node.link is some(link) { link.parent < at }
  }
}

// The most bits for each unit of effort of any plan. There are far too many plans to list, and a
// side's best plan depends on the rest. So this looks for a plan that beats the best rate so far,
// until there's none. That's Dinkelbach's method, which takes only a few rounds.
pub fn best_rate(nodes: [Node]) -> F64 {
  proved require has_parents_first(nodes)

  claim terminates

  var best = 0.0
  loop {
    decreases u64.max_value() - best.ordered_bits()

    // At exactly `best`, the rounding in a very costly plan could hide a cheap one that's better.
    plan = most_surplus(nodes, best * (1.0 + 1e-14))
    rate = plan.bits / plan.effort
    if not (rate > best) { return best }
    best = rate
  }
}

type Totals { bits: F64 = 0.0, effort: F64 = 0.0 }

// The bits that are left after paying for the effort at this rate.
fn Totals.surplus(self, rate: F64) -> F64 { @bits - rate * @effort }

fn Totals.plus(self, other: Totals) -> Totals {
  Totals { bits: @bits + other.bits, effort: @effort + other.effort }
}

// Unlike rates, surpluses add up, so each side of each question can be chosen by itself.
fn most_surplus(nodes: [Node], rate: F64) -> Totals {
  proved require has_parents_first(nodes)

  var on_yes = List.filled(nodes.size, Totals {}), on_no = List.filled(nodes.size, Totals {})
  var plan = Totals {}
  for at, node in reverse nodes {
    plan = Totals { bits: node.bits, effort: node.effort }.plus(on_yes[at].plus(on_no[at]))
    link = node.link else continue
    edit side = if link.is_on_yes { on_yes[link.parent] } else { on_no[link.parent] }
    if plan.surplus(rate) > side.surplus(rate) { side = plan }
  }

  plan
}
