# Reviews

## 2027-01-08, at d169109
**No bug found.** All of this was tried from Go, on a release build:
- 60,000 random small catalogs with backgrounds, corrections, hedges, and estimates of 0% and 100%, against a new exhaustive model in exact numbers. Steps, rankings, reasons, waiting signs and refusals agreed on all 480,000 calls. Of those, 139,000 were answered, 45,000 of them with a record read back.
- The ticket's six cases, bad backgrounds whose signs are replaced, and the demo with bad input and input that's cut short.
- 450,000 catalogs whose best questions tie exactly. All kept the catalog's order.
- 64 goroutines sharing a guide, with bad calls and reloads among them. Memory leveled off at 61 MB over a million calls.
- Ids with NUL, emoji or 2 MB of text, the largest efforts, priors and question limit, and a callback that's nil, calls the library or ends its goroutine.
- Speed. With 200 causes and 500 questions the slowest call took 10 s, about as README.md says. With 30 causes and 60 questions it took 0.7 s with limits up to 20, and 10 s with no question limit, where README.md gives 0.3 s. With 100 causes, 200 questions and no limit, it took 20 s.

### For the owner to decide
README.md or NOTES.md allows each of these, but a farmer could be worse off for it. Unless it says otherwise, a case has armyworm (spray) and drought (mulch) with priors of 1, efforts of 1 and a required confidence of 80%. Estimates are in that order of causes.

1. **Advice can rest on a record that the farmer couldn't confirm.** Dry (20%, 80%) is known as yes, and the limit is 1. The farmer says "don't know" to it, and is told to mulch at 0.8. By the ticket's words the reply replaces the record, and the farmer is referred. By SPEC.md the ranking can't change. This is the open question in NOTES.md.
2. **The last question can be a cheap one that usually ends in a referral.** The limit is 1, with moths (20%, 1%) and funnel (95%, 5%, effort 10). It asks moths, and refers the nine farmers in ten who say no. A yes or a no to funnel would have given advice at 0.95.
3. **A waiting sign can spend a question that tells nothing.** The limit is 2, with holes (90%, 10%), dig (50%, 50%, effort 100) and its follow-up roots (50%, 50%). With roots: yes known, it asks dig first, though no answer to it moves any probability. With nothing known, it asks holes.
4. **The default lookahead runs out on catalogs of ordinary size.** I drew five with 30 causes, 5 pieces of advice, 60 questions and estimates from 5% to 95%, with a limit of 4 and 90% required. Four began by asking a question. With a `LookaheadLimit` of 30,000,000, they referred at once, since no answers could lead to advice. The service isn't told that the lookahead ran out.
5. **A correction that comes late is refused.** Holes: yes is known, so the library itself asks its follow-up, droppings. If the farmer answers and then says that there are no holes, the call fails, as the ticket asks. The service has to drop the droppings reply to go on, and that question then no longer counts toward the limit.
6. **A wrong background can look very sure.** With holes at (90%, 0%) and known as yes, it gives spray at 1 before any question. With the dry season in both a drought prior of 4 and a known dry: yes, it gives mulch at 0.94, and a reply of dry: no only brings drought back to 0.5.

An earlier ticket settled two more, and they behave as it says:
- **The deciding reply may not be shown for the winner.** Add striga (weed), with flowers (1%, 1%, 99%) and wilting (5%, 40%, 95%). After flowers: no, wilting: yes takes drought from 0.50 to 0.87 and gives mulch, but it's listed only for striga, at 0.02.
- **With ample confidence, a question may be asked in vain.** The priors are 17 and 3, the limit is 2 and 90% is ample, with holes (30%, 10%) and its follow-up droppings (90%, 10%). It asks holes, and all five answers give spray.
