# Reviews

## 2027-01-08, at d169109
**No bug found.** All of this was tried from Go, on a release build:
- 60,000 random small catalogs with backgrounds, corrections, hedges, and estimates of 0% and 100%, against a new exhaustive model in exact numbers. Steps, rankings, reasons, waiting signs and refusals agreed on all 480,000 calls. Of those, 139,000 were answered, 45,000 of them with a record read back.
- The ticket's six cases, bad backgrounds whose signs are replaced, and the demo with bad input and input that's cut short.
- 450,000 catalogs whose best questions tie exactly. All kept the catalog's order.
- 64 goroutines sharing a guide, with bad calls and reloads among them. Memory leveled off at 61 MB over a million calls.
- Ids with NUL, emoji or 2 MB of text, the largest efforts, priors and question limit, and a callback that's nil, calls the library or ends its goroutine.
- Speed. With 200 causes and 500 questions the slowest call took 10 s, about as README.md says. With 30 causes and 60 questions it took 0.7 s with limits up to 20, and 10 s with no question limit, where README.md gives 0.3 s. With 100 causes, 200 questions and no limit, it took 20 s.

### For the owner to decide
README.md or NOTES.md allows each of these, but a farmer could be worse off for it. Unless it says otherwise, a case has armyworm (spray) and drought (mulch) with priors of 1, efforts of 1 and a required confidence of 80%. Estimates are in that order of causes.

1. **Advice can rest on a record that the farmer couldn't confirm.** Dry (20%, 80%) is known as yes, and the limit is 1. The farmer says "don't know" to it, and is told to mulch at 0.8. By the ticket's words the reply replaces the record, and the farmer is referred. By SPEC.md the ranking can't change. This is the open question in NOTES.md.
2. **The last question can be a cheap one that usually ends in a referral.** The limit is 1, with moths (20%, 1%) and funnel (95%, 5%, effort 10). It asks moths, and refers the nine farmers in ten who say no. A yes or a no to funnel would have given advice at 0.95.
3. **A waiting sign can spend a question that tells nothing.** The limit is 2, with holes (90%, 10%), dig (50%, 50%, effort 100) and its follow-up roots (50%, 50%). With roots: yes known, it asks dig first, though no answer to it moves any probability. With nothing known, it asks holes.
4. **The default lookahead runs out on catalogs of ordinary size.** I drew five with 30 causes, 5 pieces of advice, 60 questions and estimates from 5% to 95%, with a limit of 4 and 90% required. Four began by asking a question. With a `LookaheadLimit` of 30,000,000, they referred at once, since no answers could lead to advice. The service isn't told that the lookahead ran out.
5. **A correction that comes late is refused.** Holes: yes is known, so the library itself asks its follow-up, droppings. If the farmer answers and then says that there are no holes, the call fails, as the ticket asks. The service has to drop the droppings reply to go on, and that question then no longer counts toward the limit.
6. **A wrong background can look very sure.** With holes at (90%, 0%) and known as yes, it gives spray at 1 before any question. With the dry season in both a drought prior of 4 and a known dry: yes, it gives mulch at 0.94, and a reply of dry: no only brings drought back to 0.5.

An earlier ticket settled two more, and they behave as it says:
- **The deciding reply may not be shown for the winner.** Add striga (weed), with flowers (1%, 1%, 99%) and wilting (5%, 40%, 95%). After flowers: no, wilting: yes takes drought from 0.50 to 0.87 and gives mulch, but it's listed only for striga, at 0.02.
- **With ample confidence, a question may be asked in vain.** The priors are 17 and 3, the limit is 2 and 90% is ample, with holes (30%, 10%) and its follow-up droppings (90%, 10%). It asks holes, and all five answers give spray.

## 2027-01-08, at 21361d3
**Two bugs found, both in which question is chosen.** Neither gives advice without the required confidence. As above, unless it says otherwise, a case has armyworm (spray) and drought (mulch) with priors of 1, efforts of 1 and a required confidence of 80%.

### Bug 1: a question that opens two follow-ups gets credit for only one
**Input.** The limit is 2, with no background and no replies. "Is the crop young?" says nothing itself, but tells the service where to have the farmer look.

| Question | Prerequisite | Yes under armyworm | Yes under drought |
|-|-|-|-|
| young | none | 50% | 50% |
| funnel | young: yes | 95% | 5% |
| cob | young: no | 95% | 5% |
| moths | none | 55% | 2% |

**The right answer** is to ask young. NOTES.md says that "a question gets credit for the follow-ups that it may open, if they fit in the limit", and README.md says that the most information for each unit of effort wins. A yes or a no to young opens a follow-up that fits. That's 0.71 bits for an effort of 2, or 0.36 for each unit, and moths has 0.30. Every farmer who answered young and its follow-up firmly would get advice at 0.95.

**What it did.** It asked moths, and referred those who said no, who are 71.5% of the farmers that can answer. Cob earns young nothing: with it or without it, moths comes first once its estimate under armyworm is 48%.

Two more inputs show it:
- Replace moths by field (55%, 55%) and its follow-up on a yes, frass (95%, 5%). Young always opens a follow-up, and field opens one that's just as good only 55% of the time. It asked field, and referred the 45% who said no.
- The limit is 3 and 90% is required, with moths (6%, 0%), dig (100%, 100%, effort 10), and two follow-ups to dig: yes, grubs and roots, each (80%, 20%). Dig and both follow-ups give 0.038 bits for each unit of effort, and moths gives 0.031. It asked moths, which refers 97%, where dig refers 32%.

The model in tests/model.tests also credits one chain of follow-ups at a time, so it can't catch this. If the owner wants that rule, NOTES.md and README.md have to say so.

### Bug 2: an exact tie is sometimes broken the wrong way
This is rare and does little harm. It came up in 22 of about 2.7 million catalogs that were built to tie, all with whole percentages. NOTES.md says that questions that tie on information about the advice "go by information about the causes, and then by the catalog's order".
- **Input.** The priors are 13 and 6 and the limit is 3, with holes (45%, 20%) and then dry (55%, 80%). **The right answer** is holes. One is the other with yes and no swapped, so they tie exactly, and holes is listed first. **It asked** dry, whichever was listed first.
- **Input.** Armyworm (spray), borer (spray) and drought (mulch) have priors of 3, and striga (weed) has 2. The limit is 2, with holes (95%, 85%, 45%, 95%) and then stunted (90%, 90%, 45%, 95%). **The right answer** is holes. They tie exactly on the advice, and holes both says more about the causes and is listed first. **It asked** stunted.

### What else was tried
All of it was from Go, on a release build:
- 98,000 catalogs of 4 to 12 causes and 10 to 20 questions, with known signs, each against a twin. The twin had yes and no swapped, its causes split and shuffled, and its priors and efforts scaled. All 324,000 steps agreed.
- 20,000 catalogs of two causes and 30 to 99 weak signs, with limits up to 30, whose best run of answers was worked out beforehand. With the required confidence just within its reach, no farmer was referred. Just out of reach, nine were asked in vain, as in item 4 above.
- Overwriting the ids' memory after `Load`, a copy of a guide whose original was collected, and deep Go stacks in the callback. These ran with the race detector, the address sanitizer, pointer checks and the profiler. Static and position-independent builds work too.
- All 489 conversations that the demo can have.
- Speed with half of the signs or all of the follow-ups known, with 90% or 100% required, and limits up to 12. With 30 causes and 60 questions the slowest call took 0.5 s, where README.md gives 0.14 s. With 200 causes and 500 questions it took 10 s.

### For the owner to decide
Nothing rules these out, but each could hurt a farmer or the service. They're numbered on from the list above.

7. **An estimate that's a bare percentage is accepted, and can give wrong advice.** The priors are 5 and 1 and the limit is 2. The callback returns 90 and 10 for holes, without `* Percent`. They're read as 0.9% and 0.1%, and every farmer is told to spray at 0.83, with no question asked. With the right numbers, one who has no holes is referred. The same slip in `RequiredConfidence` is refused.
8. **A farmer who can answer nothing may still be advised.** The priors are 4 and 1 and the limit is 2, with holes (90%, 10%) and dry (20%, 80%). "Don't know" to both gives spray at 0.8, with nothing in its favor.
9. **A cause that isn't in the catalog gets another's advice.** With README.md's two causes, a no to holes gives mulch at 0.9, though nothing was asked about dryness. A farmer with striga is told that too. README.md names this assumption.
10. **Two questions about one fact count twice.** The limit is 2 and 90% is required, with dry and "no rain", each (20%, 80%). It asks both, and two yeses give mulch at 0.94, where the fact is worth 0.8. README.md names this assumption too.
11. **A stray space splits an advice.** Add borer, with the advice "spray " and a prior of 1. The limit is 1, and holes is 90% under both pests and 10% under drought. A yes gives a referral, though the two pests have 0.95 between them. A ticket asked that nothing be trimmed.
12. **A new guide can strand a conversation.** If it drops a question that the farmer has answered, or lowers the limit below the replies so far, the next call gives `ErrConversation` and no ranking. README.md doesn't say to keep the old guide for conversations under way.
13. **A service that vendors its modules can't build.** After README.md's steps and `go mod vendor`, `go build` fails with "lib/cropquestion.h: No such file or directory".
