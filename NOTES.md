# Notes

## Rules that must always hold
For a farmer:
1. I'm never asked the same question twice, and the next question is never a known sign's.
2. I'm never asked a question before its prerequisite is met, by a reply or by a known sign that counts.
3. Saying "don't know" leaves the ranking exactly as it was, even if I say it to a record that's read back.
4. I'm never asked more questions than the limit, which only my replies use up. If no advice has the required confidence by then, I'm referred.
5. I'm never given advice that has less than the required confidence.
6. I'm not referred while some answers could still lead to advice, and the questions stop once it's known that no answers could change what I'm told (but the lookahead doesn't allow for ample confidence). Those answers include the waiting signs that they'd bring in, and answers to the questions that those open, but never a correction that hasn't come.
7. Of the questions worth asking, I get the one with the best plan, unless a waiting sign's prerequisite rightly comes first. Exact ties always go in the stated order.
8. An answer that's shown in favor of a cause is one that I gave or, in a list of its own, a known sign that counts. It makes that cause likelier, taken alone or, for a follow-up, after just its prerequisites, whether those were known or replied.
9. A known sign counts exactly once if its prerequisite is met and I haven't replaced it, and otherwise not at all, whatever order the signs came in. One that I've replaced is never shown as a reason or as waiting.

For the service:

10. My catalog and policy are refused if they have a blank id or advice, a number that's out of range, or estimates with none over 1%, so no farmer is ever asked or advised from those. For a blank or a number, the error names a field that really is wrong, and where it is. They're otherwise only refused for having no causes, a repeated id, a bad prerequisite or a bad estimate.
11. My service builds and answers the same, whether or not it vendors its dependencies.

## Other rules
Conversations:
- Answers that no cause allows don't count as a way to change the outcome, though a farmer who gives them is referred.
- A known sign goes on waiting even if its prerequisite can no longer be met.
- A call with local priors is answered as if the catalog had them, reasons included.

The order of questions:
- A plan gets no credit for a known follow-up, even a "don't know", or for what lies beyond one.
- Any of the five answers can make a waiting sign's prerequisite come first. A follow-up that the answer opens by itself can't. If several such prerequisites come first, they go by their plans.
- Rates tie if they agree to 12 significant digits, or are joined by others that do. A cause that's still possible, but at under about 1e-200, is rated as if it had that probability.
- In a tie, a question's rate about the causes is that of its best plan for them, which needn't be its best plan for the advice.

Input and refusals:
- Ids are compared byte for byte. Nothing is trimmed, so only "" is empty.
- A follow-up may be listed before its prerequisite.
- The error for a bad field has its name in Go, and the id of its cause or question, or the index from 0 if the id is empty. For a number, including a local prior, it has the value and what's allowed. A confidence is a percentage with no trailing zeros, and an `AmpleConfidence` that's too low names `RequiredConfidence` too.
- If a catalog has several faults, the first is named, in this order: a prerequisite's answer that's none of the five, text that isn't UTF-8, the causes' fields, the questions' fields, the policy, having no causes, repeated ids, other faults in prerequisites, an estimate that's missing or out of range, and having none over 1%.
- If a call has several faults, the first is named, in this order: an answer that's none of the five, text that isn't UTF-8, the known signs, the local priors, and the replies. Of several replies that came too early, it's the first.
