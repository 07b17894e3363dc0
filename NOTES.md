# Notes

## Open questions for the owner
1. **When would further questions "not change the advice"?** Taken strictly: questions go on while some run of answers, within the limit, could change what the farmer is told, even if an advice has the required confidence already. That often uses most of the limit. To stop sooner, set the policy's ample confidence. If it equals the required confidence, the first advice to reach it is given.
2. **Does "probably" meet a prerequisite?** Taken as no. A follow-up's wording and estimates assume the earlier sign, so only a firm yes or no opens it.
3. **Does "don't know" count toward the question limit?** Taken as yes, since the farmer was asked.
4. **May the required confidence be 50% or less?** Taken as no, since two conflicting pieces of advice could then both reach it.
5. **Should an answer be judged in the light of the farmer's other answers?** Taken as no, apart from its prerequisites, so the reasons don't depend on the order of the questions. So an answer that's likelier under the borer than under most causes is shown for the borer, even if only the worm and the borer are left and it favors the worm more. The alternative is to judge it against all of the other replies.
6. **Should the lookahead allow for stopping at ample confidence?** Taken as no, so advice that isn't ample is held back while any run of answers could undo it. If each such run would stop at ample confidence first, a question is asked whose every answer ends in the same advice. That was under 1 question in 1,000 on random small catalogs. The alternative needs a much larger search, of every order and of hedged answers.

## Rules that must always hold
1. I'm never asked the same question twice.
2. I'm never asked a question before its prerequisite is met.
3. Saying "don't know" leaves the ranking exactly as it was.
4. I'm never asked more questions than the limit. If no advice has the required confidence by then, I'm referred.
5. I'm never given advice that has less than the required confidence.
6. I'm not referred while some answers could still lead to advice, and the questions stop once it's known that no answers could change what I'm told (but see question 6).
7. An answer that's shown in favor of a cause is one that I gave, and it makes that cause likelier, taken alone or, for a follow-up, after just its prerequisites.
8. I'm never given a blank advice or asked a blank question.
9. When my catalog or policy is refused for a blank or a number, the error names a field that really is wrong, and where it is.
10. If it has no blank and every number is in range, my catalog is only refused for having no causes, a repeated id, a bad prerequisite or a bad estimate.

## Other rules
- The best question is passed over if no run of answers that begins with it could change the outcome.
- Answers that no cause allows don't count as a way to change the outcome, though a farmer who gives them is referred.
- A question gets credit for the follow-ups that it may open, if they fit in the limit.
- Questions that tie on information about the advice (to about 11 significant digits) go by information about the causes, and then by the catalog's order.
- Causes that tie keep the catalog's order. A cause that's ruled out isn't listed.
- The ranking comes with every step, so a field officer can have it along with a referral.
- Advice or a referral may come before any question.
- An empty `ID` or `Advice`, or a number that's out of range, gives `ErrCatalog`, with no guide and no estimate requested. Only "" is empty, and nothing is trimmed.
- That error has the field's name in Go, and the id of its cause or question, or the index from 0 if the id is empty. For a number, it has the value and what's allowed. A confidence is a percentage with no trailing zeros, and an `AmpleConfidence` that's too low names `RequiredConfidence` too.
- If several things are wrong, the first is named, in this order: a prerequisite's answer that's none of the five, text that isn't UTF-8, the causes' fields, the questions' fields, the policy, having no causes, repeated ids, and other faults in prerequisites.
- Ids are compared byte for byte. A follow-up may be listed before its prerequisite.
