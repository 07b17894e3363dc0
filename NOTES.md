# Notes

## Rules that must always hold
1. I'm never asked the same question twice.
2. I'm never asked a question before its prerequisite is met, by a reply or by a known sign that counts.
3. Saying "don't know" leaves the ranking exactly as it was, even if I say it to a record that's read back.
4. I'm never asked more questions than the limit. If no advice has the required confidence by then, I'm referred.
5. I'm never given advice that has less than the required confidence.
6. I'm not referred while some answers could still lead to advice, and the questions stop once it's known that no answers could change what I'm told (but the lookahead doesn't allow for ample confidence, as below). Those answers include the waiting signs that they'd bring in, and answers to the questions that those open, but never a correction that hasn't come.
7. An answer that's shown in favor of a cause is one that I gave or, in a list of its own, a known sign that counts. It makes that cause likelier, taken alone or, for a follow-up, after just its prerequisites, whether those were known or replied.
8. I'm never given a blank advice or asked a blank question.
9. When my catalog or policy is refused for a blank or a number, the error names a field that really is wrong, and where it is.
10. If it has no blank and every number is in range, my catalog is only refused for having no causes, a repeated id, a bad prerequisite or a bad estimate.
11. The next question is never a known sign's. A known sign only uses up one of my questions if the service reads it back and I reply.
12. A known sign that I haven't replaced counts exactly once if its prerequisite is met, and otherwise not at all, whatever order the signs came in.
13. With no background, my answers and their speed are those of a library that has no backgrounds.
14. My answer is never counted along with the record that it replaced, and that record is never shown as a reason or as waiting.
15. With no reply to a known sign's question, my answers and their speed are those of a library that has no corrections.
16. Of the questions worth asking, I get the one with the best plan, unless a waiting sign's prerequisite rightly comes first. Exact ties always go in the stated order.
17. I'm never advised from a catalog that has estimates, but none over 1%.
18. My service builds and answers the same, whether or not it vendors its dependencies.

## Other rules
- Stopping is strict: questions go on while some run of answers, within the limit, could change what the farmer is told, even if an advice has the required confidence already. The ample confidence is the way to stop sooner. If it equals the required confidence, the first advice to reach it is given.
- The lookahead doesn't allow for stopping at ample confidence. Advice that isn't ample is held back while any run of answers could undo it, so a question may be asked whose every answer ends in the same advice.
- "Probably" doesn't meet a prerequisite. Only a firm yes or no opens a follow-up.
- "Don't know" counts toward the question limit.
- The required confidence is over 50%, so that two conflicting pieces of advice can't both reach it.
- The best question is passed over if no run of answers that begins with it could change the outcome.
- Answers that no cause allows don't count as a way to change the outcome, though a farmer who gives them is referred.
- A plan gets no credit for a known follow-up, even a "don't know", or for what lies beyond one.
- Any of the five answers can make a waiting sign's prerequisite come first. A follow-up that the answer opens by itself can't. If several such prerequisites come first, they go by their plans.
- Rates tie if they agree to 12 significant digits, or are joined by others that do. A cause that's still possible, but at under about 1e-200, is rated as if it had that probability.
- In a tie, a question's rate about the causes is that of its best plan for them, which needn't be its best plan for the advice.
- Causes that tie keep the catalog's order. A cause that's ruled out isn't listed.
- The ranking comes with every step, so a field officer can have it along with a referral.
- Advice or a referral may come before any question.
- An empty `ID` or `Advice`, or a number that's out of range, gives `ErrCatalog`, with no guide and no estimate requested. Only "" is empty, and nothing is trimmed.
- That error has the field's name in Go, and the id of its cause or question, or the index from 0 if the id is empty. For a number, it has the value and what's allowed. A confidence is a percentage with no trailing zeros, and an `AmpleConfidence` that's too low names `RequiredConfidence` too.
- If several things are wrong, the first is named, in this order: a prerequisite's answer that's none of the five, text that isn't UTF-8, the causes' fields, the questions' fields, the policy, having no causes, repeated ids, other faults in prerequisites, an estimate that's missing or out of range, and having none over 1%.
- Ids are compared byte for byte. A follow-up may be listed before its prerequisite.
- A background is known signs and local priors, and lasts for one call. That call is answered as if the catalog had those priors, reasons included.
- A known sign waits until its prerequisite is met, even if it no longer can be. A known "don't know" never waits. Waiting signs, and the known signs in favor of a cause, are listed in the order that they were given.
- A reply to a known sign's question, other than "don't know", takes that sign's place, whether or not they agree. The call is answered as if the sign had been left out of the background.
- Any reply to a known sign's question, even "don't know", counts toward the limit, needs its own prerequisite met, and has to come before each reply that rests on that question, directly or through other known signs. Otherwise the error names the first reply that came too early.
- A background is checked in full, with any signs that replies replace. It gives `ErrConversation`, with the id, for a question or a cause that's unknown or there twice, an answer that's none of the five, or a local prior under 1, with its value.
- If a call has several faults, the first is named, in this order: an answer that's none of the five, text that isn't UTF-8, the known signs, the local priors, and the replies.
