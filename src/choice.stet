// Orders the open questions by expected information for each unit of effort.

import ./belief { Belief }
import ./catalog { Question, Reply }
import ./conversation { are_the_open, is_open }
import ./guide { Guide }
import ./outlook { Outlook }
import ./plans { rates_of }
import ./ties { tiers }
import ./topics { Groups }
import ./waiting { comes_first }

// The open questions, best first. What counts is information about the advice, since it doesn't
// help a farmer to tell apart two causes that call for the same action. Information about the
// causes breaks ties, because two signs may decide the advice together when neither says anything
// alone. But a question that a known sign is waiting on may come before the others.
pub fn best_first(guide: Guide, replies: [Reply], belief: Belief) -> List<Question> {
  proved require belief.weights.size == guide.causes.size and belief.total_value() != 0

  claim are_the_open(guide.to_ask(), replies, result)

  outlook = Frozen.of(Outlook(belief))
  questions_left = guide.policy.question_limit - replies.size
  groups = Groups(guide)

  open = guide.to_ask().filter(question => is_open(question, replies))
  rates = open.map(one => rates_of(guide, groups, outlook, one, questions_left))
  advice_tiers = tiers(rates.map(one => one.about(:advice)))
  cause_tiers = tiers(rates.map(one => one.about(:causes)))
  var rated = List.filled_by(open.size, at => Rated {
    question: open[at],
    comes_first: comes_first(guide, belief, open[at].id, questions_left),
    advice_tier: advice_tiers[at],
    cause_tier: cause_tiers[at],
  })

  rated.sort_by(one => (not one.comes_first, one.advice_tier, one.cause_tier))
  rated.map(one => one.question)
}

type Rated { question: read Question, comes_first: Bool, advice_tier: Size, cause_tier: Size }
