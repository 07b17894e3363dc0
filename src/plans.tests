import random
import ./belief { Belief }
import ./helpers { Sign, guide_of, pick, said, sign, worm_or_drought }

// The first question's rate about the advice, to three places.
fn first_rate(signs: [Sign]) -> F64 {
  guide = guide_of(worm_or_drought, signs)
  start = Frozen.of(Outlook(Belief(guide, [])))
  rates_of(guide, Groups(guide), start, signs[0].question, 3).about(:advice).round_to(3)
}

test "a rate is the best plan's expected bits over its expected effort" {
  (young, funnel) = (sign("young", [50, 50]), sign("funnel", [95, 5], 1, said("young", :yes)))
  expect first_rate([sign("moths", [55, 2])]) == 0.295
  expect first_rate([young, funnel, sign("cob", [95, 5], 1, said("young", :no))]) == 0.357
  expect first_rate([young, funnel, sign("cob", [95, 5], 20, said("young", :no))]) == 0.238

  underground = ["grubs", "roots"].map(id => sign(id, [80, 20], 1, said("dig", :yes)))
  expect first_rate([sign("dig", [100, 100], 10)] + underground) == 0.025
}

fn every_plan(nodes: [Node], topic: Topic, first: Size) -> List<Totals> {
  alone = Totals { bits: nodes[first].bits.about(topic), effort: nodes[first].effort }
  var plans: List<Totals> = [alone]
  for is_on_yes in [true, false] {
    var sequels: List<Totals> = [Totals {}]
    for at, node in nodes {
      if node.link == Link { parent: first, is_on_yes } {
        sequels.append(every_plan(nodes, topic, at))
      }
    }

    plans = plans.flat_map(plan => sequels.map(sequel => plan.plus(sequel)))
  }

  plans
}

test "the best rate is that of the best plan, however unequal the efforts are" (seed: u64) {
  var rng = random.new(seed)
  for _ in 0..50 {
    nodes = List.filled_by(1 + rng.below(12), at => Node {
      link: if at > 0 {
        Link { parent: rng.below(at), is_on_yes: rng.below(2) == 0 }
      } else {
        none
      },
      bits: ByTopic(_ => rng.float() * pick(edit rng, [0.0, 1e-17, 1e-3, 1.0])),
      effort: (1.0 + rng.float()) * pick(edit rng, [1.0, 1.0, 10.0, 1e18]),
    })

    for topic in Topic.all {
      rates = every_plan(nodes, topic, 0).map(plan => plan.bits / plan.effort)
      best = rates.max() else panic("no plan")
      expect (best_rate(nodes, topic) - best).abs() <= best * 1e-13
    }
  }
}
