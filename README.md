# cropquestion

A library for a Go advice service. It chooses the next question to ask a farmer about a struggling crop, and ends with advice or a referral to a field officer.

A farmer can answer only a few questions, so the library asks those that tell the most for their effort, and stops when more wouldn't change the advice. Your service keeps the wording, the conversation and the agronomists' estimates. The library deals only in ids and numbers.

## The words it uses
- A **cause** is something that may be wrong with the crop, such as armyworm. It calls for an **advice**, such as "spray", and its **prior** says how common it is.
- A **sign** is something that can be seen on the farm, such as holes in the leaves. Each **question** asks about one sign, and its **effort** says how much work it is to answer.
- A **reply** is the farmer's answer to a question: yes, probably, don't know, probably not or no.
- A **follow-up** is a question with a **prerequisite**, which is a yes or a no to another question that has to come first. "Probably" and "probably not" don't meet one.
- The **catalog** is your list of causes and questions. An **estimate** is the chance of a yes to one of its questions, under one of its causes.
- The **policy** says how many questions a farmer may be asked, and how much confidence an advice requires. It may also set an **ample** confidence, at which advice is given at once.
- A **guide** is a catalog that has been checked and loaded, with its estimates and its policy. You ask it what to do next.
- A **known sign**, or **record**, is an answer that you have without asking, perhaps from a field visit.

## Try it
You need Stet, Go 1.24 or later, and a C compiler for cgo.

```sh
stet build cropquestion.stet --lib c -o hosts/go/lib
cd hosts/go
printf '5\n1\n1\n' | go run ./cmd/maize    # Leave out the printf to answer for yourself.
```
```
Answer 1 yes, 2 probably, 3 don't know, 4 probably not or 5 no.
Are there holes in the leaves?
Are the leaves rolled up in the morning?
Are small purple flowers growing by the stems?
Pull the striga before it seeds, and plant legumes next season. (90.8% sure)
  90.8% striga [holes: no] [rolled: yes] [flowers: yes]
  8.2% drought [holes: no] [rolled: yes]
```
The demo's numbers are made up. Don't advise farmers with them.

These commands leave the checkout clean. For a library that you'll ship, write `stet release` in place of `stet build`. That also runs the proofs and the Stet tests, and it may add or rewrite files in proofs/found/, which git tracks.

## Use it
Build the library as above. Then add `require cropquestion v0.0.0` and `replace cropquestion => PATH/hosts/go` to your go.mod. If you vendor your dependencies, run `go mod vendor` after each build of the library.

Load a guide once. Then, for each farmer, call `Assess` in a loop until it gives advice or a referral. This program holds two conversations:

```go
package main

import (
	"fmt"
	"log"

	crop "cropquestion"
)

// The chance of a yes to this question, under this cause. A real service would look it up.
func estimate(question, cause string) (crop.Chance, error) {
	if cause == "armyworm" {
		return 90 * crop.Percent, nil
	}
	return 10 * crop.Percent, nil
}

// Holds one conversation. A real service would word each question, and wait for the answer.
func converse(guide *crop.Guide, farmer map[string]crop.Answer) {
	var replies []crop.Reply
	for {
		// The library remembers nothing, so pass all of the replies so far, in order.
		assessment, err := guide.Assess(replies)
		if err != nil {
			log.Fatal(err)
		}

		switch step := assessment.Step.(type) {
		case crop.Ask:
			answer := farmer[step.Question]
			fmt.Printf("%s? %s\n", step.Question, answer)
			replies = append(replies, crop.Reply{Question: step.Question, Answer: answer})
		case crop.Advise:
			likeliest := assessment.Ranking[0]
			fmt.Printf("Advice: %s (%.1f%% sure)\n", step.Advice, 100*step.Confidence)
			fmt.Println("Likeliest cause:", likeliest.ID, likeliest.FavoredBy)
			return
		case crop.Refer:
			fmt.Println("See a field officer:", step.Reason)
			return
		}
	}
}

func main() {
	causes := []crop.Cause{
		{ID: "armyworm", Advice: "spray", Prior: 1},
		{ID: "drought", Advice: "mulch", Prior: 1},
	}
	questions := []crop.Question{
		{ID: "holes", Effort: 1},
		{ID: "droppings", Effort: 2, Prerequisite: &crop.Reply{Question: "holes", Answer: crop.Yes}},
	}
	policy := crop.Policy{QuestionLimit: 3, RequiredConfidence: 80 * crop.Percent}

	guide, err := crop.Load(causes, questions, policy, estimate)
	if err != nil {
		log.Fatal(err)
	}

	converse(guide, map[string]crop.Answer{"holes": crop.Yes, "droppings": crop.Yes})
	converse(guide, map[string]crop.Answer{"holes": crop.DontKnow})
}
```
It prints:
```text
holes? yes
droppings? yes
Advice: spray (98.8% sure)
Likeliest cause: armyworm [{holes yes} {droppings yes}]
holes? don't know
See a field officer: no further answers could lead to advice
```
Every step comes with the **ranking**, which lists the causes that are still possible, likeliest first, with the replies that favor each. Advice or a referral may come before any question.

Any number of goroutines can share a guide. `Load` requests every estimate once, so load a new guide when they change. A conversation that's under way must keep the guide that it began with, since a new one may refuse its replies. [hosts/go/cropquestion.go](hosts/go/cropquestion.go) describes each type, option and error.

`Load` refuses an empty `ID` or `Advice`, or a number of the catalog or the policy that's out of range, with an `ErrCatalog` that says what to correct:
```
cropquestion: bad catalog: the Advice of cause drought is empty
cropquestion: bad catalog: RequiredConfidence is 0.8%, but must be over 50% and at most 100%
```
Estimates that are written as 90 and 10, without `* crop.Percent`, mean 0.9% and 0.1%. So if a catalog has estimates and none is over 1%, `Load` gives an `ErrEstimate`. **A slip in only some of the estimates isn't caught.**
```
cropquestion: bad estimate: no estimate is over 1%; write 90% as 90 * Percent, not as 90
```

## Start from what's known
`AssessWith` also takes a **background**: signs that you have without asking, and local priors. Neither is remembered, so pass it on each call. With the guide above:
```go
farm := crop.Background{
	Known:  []crop.Reply{{Question: "droppings", Answer: crop.Yes}}, // The farmer volunteered this.
	Priors: []crop.LocalPrior{{Cause: "drought", Prior: 9}},         // It's common in this county.
}

start, err := guide.AssessWith(farm, nil)
if err != nil {
	log.Fatal(err)
}
fmt.Println(start.Step, start.Waiting) // {holes} [{droppings yes}]

end, err := guide.AssessWith(farm, []crop.Reply{{Question: "holes", Answer: crop.Yes}})
if err != nil {
	log.Fatal(err)
}
fmt.Println(end.Step)                      // {spray 0.9}
fmt.Println(end.Ranking[0].FavoredBy)      // [{holes yes}]
fmt.Println(end.Ranking[0].FavoredByKnown) // [{droppings yes}]
```
- A known sign is never the next question, and doesn't count toward the question limit. It weighs as that reply would, but a follow-up **waits**, and changes no probability, until its prerequisite is met by a reply or by a known sign that counts. A known "don't know" only keeps its question from being asked.
- A local prior replaces that cause's prior. Other causes keep theirs, so use the catalog's scale.
- An id that isn't in the catalog or is in the background twice, an answer that's none of the five or a prior under 1 gives an `ErrConversation` that names it.

**Don't put one fact in both a local prior and a known sign.** If you raised drought's prior because the rains failed, and also pass the low rainfall as a known sign, it counts twice, and the advice looks surer than it is. The library can't tell.

## Let the farmer correct a record
A known sign can be wrong, so you may read one back: "We have it that there are holes in the leaves. Are there?" Pass the answer as a reply, with the same background:
```go
records := crop.Background{Known: []crop.Reply{
	{Question: "holes", Answer: crop.Yes},
	{Question: "droppings", Answer: crop.Yes},
}}

corrected, err := guide.AssessWith(records, []crop.Reply{{Question: "holes", Answer: crop.No}})
if err != nil {
	log.Fatal(err)
}
fmt.Println(corrected.Step)                 // {mulch 0.9}
fmt.Println(corrected.Ranking[0].FavoredBy) // [{holes no}]
fmt.Println(corrected.Waiting)              // [{droppings yes}]
```
- The reply takes the sign's place, whether or not they agree, and the call is answered as if you'd left the sign out. So it counts toward the question limit, and follow-ups go by it. The background is still checked in full.
- **"Don't know" corrects nothing,** since it never changes the ranking. It uses up a question, and the record goes on counting and opening its follow-ups. To drop the record, leave it out of the background.
- Only you decide to read a record back. The library never asks for that, and doesn't put off stopping for it.

**A correction has to come before its follow-ups,** including those that follow through other known signs, and after its own prerequisite is met. That goes for any reply to a record, even one that agrees or is "don't know". Otherwise the call gives an `ErrConversation` that names the reply that came too early.

## How it decides
- **Ranking.** It applies Bayes' rule in exact whole numbers, taking signs as independent once the cause is known. "Probably" and "probably not" count for less than yes and no. An estimate of 0% or 100% lets one firm answer rule a cause out, so allow for farmers' mistakes in the estimates.
- **Confidence.** An advice's confidence is the total probability of the causes that call for it. It assumes that the true cause is in the catalog.
- **Reasons.** A reply is listed for a cause if it makes that cause likelier when it's judged alone, or for a follow-up, after just its prerequisites. The farmer's other replies play no part. So among the causes that those have left, a listed reply may favor a rival more. Known signs that count are judged in the same way, and listed apart.
- **The next question** is the one with the best plan, of those worth asking. A plan is the question, with at most one follow-up for a yes and at most one for a no, each with a plan of its own. Each path has to fit in the question limit. A plan's rate is its expected information about the advice over its expected effort. So two follow-ups to the same answer are never credited together, even if the farmer would be asked both.
- **Ties** go by the best plan's rate about the causes, and then by the catalog's order. So list the question that you prefer first.
- **A waiting sign's direct prerequisite** comes before the others if it's worth asking, and has an answer that would get somewhere. Either that answer, with the signs that it brings in, changes some cause's probability, or those signs open a question that could still be asked. An answer that would leave no cause doesn't count. Otherwise the prerequisite takes its ordinary place.
- **Stopping.** It looks ahead as far as the question limit, and stops when no run of answers could change the advice, or turn a referral into advice. A run includes the waiting signs that it would bring in, and the questions that those open. `AmpleConfidence` stops it sooner, but the lookahead doesn't allow for that, so it may ask a question whose every answer ends in the same advice. If the lookahead reaches `LookaheadLimit` without an answer, it asks a question that may prove unnecessary.

## What to watch for
- A cheap last question may end in a referral that a costly one would have avoided.
- Priors, or records that the farmer hasn't confirmed, can bring advice by themselves, even to a farmer who says "don't know" to everything.
- The default lookahead can run out with 30 causes and 60 questions, and the service isn't told.
- Advice that differs by a stray space is different advice, so "spray" and "spray " don't add up.

## Speed
A call is slow when the lookahead has to try a great many runs of answers. These times are for one call, and were measured on one machine, so take them as rough.

| Causes | Questions | Your case | Time |
|-:|-:|-|-|
| 30 | 60 | Ordinary conversations, as simulated | under 2 ms |
| 30 | 60 | With a background, on average | under 0.5 ms |
| 30 | 60 | With many signs known, at the slowest | 0.5 s |
| 30 | 60 | The lookahead is used up, with a question limit of up to 20 | 0.3 s to 0.7 s |
| 30 | 60 | The lookahead is used up, with no question limit | 10 s |
| 100 | 200 | The lookahead is used up, with no question limit | 20 s |
| 200 | 500 | Few causes share an advice, at the slowest | 1.5 s |
| 200 | 500 | There are only two to five pieces of advice, at the slowest | 11 s |
| 200 | 500 | With many signs known, at the slowest | 10 s |

If your calls are too slow, lower `LookaheadLimit`. Setting it to 100,000 cut one call with 200 causes from 7 s to 1.2 s. **That limit is what bounds the search, so don't set it to `math.MaxInt`.** Without a bound its time can be exponential, and a chain of 10,000 questions took 1 GB.

A call with a background makes its own copy of the guide, and its time grows with the square of the number of known signs. With replies to known signs, calls with a background took up to twice as long.

| Known signs | Time |
|-|-|
| 1,000 | 5 ms |
| 10,000, in a chain of follow-ups | 0.5 s, and 200 MB of memory |
| 40,000, without prerequisites | 3 s |

## What's proved
The proofs cover every guide, background and conversation. They're about the Stet library. The Go package around it, and the wording of every error, are only tested. They also trust some code in Stet's own libraries, such as turning a fraction into a float.

### The promises in SPEC.md
These are proved for both `Assess` and `AssessWith`.
1. **No question is repeated, or asked before its prerequisite is met.** A reply can meet one, and so can a known sign that counts.
2. **A reply of "don't know" leaves the ranking exactly as it was.** The causes, their order, their probabilities and their reasons all stay the same, even if the reply is to a known sign.
3. **If no advice has the required confidence at the question limit, the farmer is referred.** No question is asked past the limit. Every reply counts toward it, and nothing else does.

### What a farmer is told
Advice is only given with the required confidence, and a farmer is only referred if no advice has it. Advice with ample confidence is given at once.

A referral says that no cause fits exactly when none does. Otherwise it says that the limit was reached exactly when it was. No question or advice has an empty id.

### When the questions stop
A question is only asked if some run of answers that begins with it could take an advice across the required confidence, or if the lookahead gave up. The question itself may still tell nothing, since the run's later answers may do all the work. That the lookahead doesn't give up too soon is only tested.

That the questions don't stop too soon is proved **on a condition.** The lookahead skips the runs that a quick bound rules out (src/ceiling.stet). That bound works in floats, and is only tested. So long as it never rules out a run that's possible, these hold with any lookahead limit:
- A farmer isn't referred while some answers, within the question limit, could still lead to advice.
- Unless its confidence is ample, advice isn't given while some such answers could still undo it.

### The ranking
The ranking has each cause that's still possible, once and with its own advice. The likeliest is first, and ties keep the catalog's order. Each probability and confidence is the fraction that Bayes' rule gives, though turning that into a float is only tested.

Each cause lists exactly the replies that favor it and, separately, the known signs that count and favor it, both in the order given. "Reasons", above, says how a sign is judged.

### Backgrounds and corrections
The next question is never a known sign's. Unless a reply replaces it, a known sign counts exactly once if its prerequisite is met, and weighs as that reply would. Until then it doesn't count, and is listed as waiting, in the order given. A known "don't know" neither counts nor waits.

The order of the known signs doesn't change which of them count, or how likely any cause is. A local prior replaces its own cause's prior, and no other.

A "don't know" to a record, if it comes in its turn, only uses up a question. Any other reply is answered as if the record had been left out. So the two never count together, and the record is never shown as a reason or as waiting.

### Loading and refusals
A guide has the estimate that was given for every question under every cause. No id is listed twice, and each prerequisite is a yes or a no. There's no guide from a catalog that has estimates but none over 1%, and loading only gives that reason if there are estimates and they're all from 0% to 1%.

Loading is refused for a bad field exactly when an id or an advice is empty, or a prior, an effort or a number of the policy is out of range. The refusal has a field that really is wrong, with its true place and value. No estimate is requested for a catalog or a policy that's refused.

A conversation is refused exactly when it has an unknown or repeated question, a reply before its prerequisite is met, or too many replies. If a record is read back, its follow-ups have to come after that reply. A background is refused exactly when it has an unknown or repeated question or cause, or a prior under 1, even among the signs that replies replace. For both, which fault and id the error names is only tested.

Assessing always comes to an end, and no index, lookup or overflow can stop it. It may still be slow, or run out of memory or stack.

## What's only tested
- The lookahead's quick bound, against every run in exact numbers. The tests include runs that land exactly on the required confidence, and causes that replies or waiting signs make too unlikely for a float.
- Which of the worthwhile questions is chosen, including its best plan and when a waiting sign's prerequisite comes first, and that the default lookahead doesn't run out on a small catalog. Whole conversations are compared with an exhaustive model, on random small catalogs, policies, backgrounds and corrections. The order of questions is also tested on larger catalogs, and where almost no doubt is left.
- That exact ties go in the stated order, on random catalogs that are built to tie. Rates are floats, and NOTES.md gives their limits.
- Accepting a good catalog, refusing one that has no causes or an unknown or circular prerequisite, and the one line that passes a request on to the service's callback.
- The wording of a refusal, and that it's the same each time. Random catalogs with blanks and numbers at the ends of their ranges are compared with a list of their faults.
- The Go package and the demo, including calls from many goroutines, and a service that vendors the package. On 256 KB stacks, its tests try chains of 3,000 prerequisites or known signs, conversations of 2,000 replies, and the extremes of all the numbers together.

## What's checked at run time
That ids are UTF-8. A failed check is an `ErrStopped` from that one call.

## Where things are
| Path | What it has |
|-|-|
| cropquestion.stet | `assess`, `assess_with` and the main claims |
| src/dont_know.stet | The claims that a "don't know" leaves the ranking as it was |
| src/terms.stet | What the claims' words mean |
| src/catalog.stet, fields.stet, guide.stet | The catalog, its checks, and loading a guide |
| src/conversation.stet | Which questions are open, and which replies are refused |
| src/background.stet, known.stet, corrections.stet | The background's checks, and when known signs count or are corrected |
| src/belief.stet, joint.stet, ranking.stet, evidence.stet | Bayes' rule, the ranking and its reasons |
| src/choice.stet, ties.stet, waiting.stet | The order of the open questions |
| src/plans.stet, outlook.stet, topics.stet | A question's best plan, and how much an answer tells |
| src/lookahead.stet, moves.stet, ceiling.stet | Whether a question is worth asking |
| src/counting.stet | Why each known sign counts just when it should |
| src/runs.stet, src/proofs/lookahead.stet | Why the lookahead's shortcuts lose nothing |
| src/proofs/corrections.stet | Why a "don't know" to a record leaves a valid conversation |
| src/helpers.tests | The helpers that the Stet tests share |
| tests/model.tests | The exhaustive model |
| tests/ties.tests | Catalogs that are built to tie |
| hosts/go/ | The Go package and its tests, with the demo in cmd/maize |
| hosts/go/helpers_test.go, catalogs_test.go | The helpers and catalogs that the Go tests share |
| test/hosts.sh | Builds the library and runs the Go tests |
| test/vendored.sh | Builds and runs the Go examples above, with and without vendoring |
