# Reviews

## 2027-01-07, at ed650ac

One small bug was found. It loses no data, and nothing wrong gets approved.

**What was tried,** over HTTP, on a development build and Postgres:
- 600 random histories of 120 steps, against a model written for this review from the tickets and NOTES.md. They mixed substitutions, swaps, choosing again, redrawing, whole and bed decisions, exclusions and catalog changes, and every answer agreed.
- Odd areas, names, ids, fields and paging. Strangers of each role on a plan's routes, and a replaced token.
- Twenty swaps at once while the client accepted beds, ten requests at once under one `Idempotency-Key`, and bodies that stall.
- Killing the server during a substitution of 200 plans. Nothing was saved, and the retry did it once.
- A designer with 5,000 plans, 200 plans with 1,000 different plants in one bed, and the scene in slow/most_conflicts.py. No request got a 5xx.

Two copies of the server on one database weren't tried.

### Bug: a swap of a waiting substitute isn't chosen again for, though NOTES.md says that it is
- **Input.** An approved plan has one bed, Back, with 9 m² of Box. Substitute Holly for Box, and swap Back's Holly for Yew, as in the ticket's case 2. Mark Yew unavailable. Then substitute Sage for Holly, which is the plant that the Yew `replaces`.
- **Right answer.** Back gets 45 Sage. NOTES.md says of what a swap puts in: "once that's in conflict, a substitution of the plant that it replaced chooses again for it". README.md limits choosing again to plants in the base, so the owner may prefer to change that note instead. But README.md also says that a patch which is left is listed in the reply's `conflicts`.
- **What happened.** 200 with `{"plans":[]}`, so no change and no word of the conflict, and the client's acceptance gets 409 `unsuitable_substitute`. If another bed still has Holly, that one gets Sage, and Back is listed but keeps its Yew. Substituting for Box gets `already_proposed`, with the conflict listed. Substituting for Yew itself works.

### For the owner to decide
Each of these was seen. The first two aren't written down anywhere, and the rest are gaps that README.md or NOTES.md names.
1. **A whole decision ignores a list of beds.** `POST /revisions/:id/accept` with `{"beds":["Front"]}`, where the client has left `/beds` out of the path, gets 204 and approves every bed, which can't be undone. `/reject` and `/withdraw` likewise drop every waiting change. Routes that read a body refuse an unknown field.
2. **Swapping back doesn't undo a swap.** Box to Holly to Box leaves a changed bed, whose Box `replaces` Holly, with no total changed. That Box now counts as a substitute, so it holds up the acceptance if it's unavailable. Withdrawing the bed does undo it.
3. **A drawing isn't checked.** A drawn Holly that the client had excluded, in a bed too shady for it, had no conflict and was accepted.
4. **A name that looks alike gets past an exclusion.** With "Taxus baccata" excluded, the same name with two spaces was swapped in and accepted.
5. **A corrected spacing doesn't reach a waiting patch.** 9 m² of Holly was proposed at 80 cm, and corrected to 40 before the client accepted. The installer's list had 15 plants and not 57, and nobody was warned.
6. **Choosing again can bring back a plant that the designer had swapped out.** A bed is approved with 4 m² of Box, 2 of Holly and 2 of Lavender. Swap Holly for Yew, Yew for Sage, Lavender for Box, and Box for Holly. The client excludes Holly, and Yew is substituted for Box. The proposal has the approved 2 m² of Holly again, with no conflict.
7. **Any designer can read any client's exclusions,** by drawing them an empty plan.
8. **Thirteen clients can hold up other gardens.** When that many decide during their designer's substitution, another designer's plant list waits for it to end. That was 1.6 s here, and the largest substitutions took up to 12 s. Twelve clients held up nobody.
9. **A swap to an unavailable plant gets 200 with no warning.** The client's acceptance then gets 409.

## 2027-01-07, at 07792fa

No new bug was found. The code is as it was for the review above, so that one's bug and its nine questions still stand.

**What was tried,** over HTTP, on a development build and Postgres, where the review above hadn't looked:
- **Two copies on one database.** Sixteen callers sent 34,000 mixed changes and reads across both, with no 5xx. Each of the 473 acceptances approved just what the client had been shown, and nothing else was approved. Forty swaps at once lost nothing, and a key that was sent to both copies was acted on once. Three copies also started together on empty tables.
- **Losing the database.** Its connection was cut at each step of a substitution, a swap, a bed's acceptance and a rejection. Each was saved whole or not at all, and a retry under its key did it once.
- **Interrupting a substitution.** A copy that was frozen held up the other for 3 s, and saved nothing when it woke. One that was told to stop finished first, and so did one whose caller hung up.
- **Old data.** Plans that d0d309a and 24e551c had saved, with substitutions waiting, read the same after an upgrade, and could be substituted in and turned down. Plans also came back the same from `pg_dump` and `pg_restore`.
- **Size.** With 10,000 plans and 216,000 revisions, 6,000 of them one plan's, the lists, changes, rejections and substitutions that were timed took under 0.5 s. Eight designers each substituted in 200 plans of 1,000 patches at once, in under 13 s.
- README.md's example, names in other scripts or that look like JSON, odd corrections and exclusions, a changed `ADMIN_TOKEN`, and a pool of one connection.

### For the owner to decide
Each of these was seen. The first three follow from rules in NOTES.md, and the rest aren't written down anywhere. They're numbered on from the list above.

10. **Any designer can undo another garden's exclusion by correcting the catalog.** A client excluded `toxic`, and Yew was passed over. A designer with no part in the plan sent `{"traits":["invasive"]}` for Yew, which replaces its traits and doesn't add to them. The same substitution then proposed Yew, and it was accepted with no conflict. No route shows who changed a plant.
11. **The installer isn't told that an approved plant has stopped suiting.** That Yew was then marked toxic again, and unavailable. The plant list still had 12 Yew with no word of either, and the conflicts route answers 409 for an approved revision.
12. **A rejected drawing can't be read back.** Once the client rejects it, `GET /plans/:id` shows no beds, and no route shows a closed revision. To change one bed of a hundred, the designer needs her own copy of the rest.
13. **An unknown query parameter is ignored.** `POST /substitutions?plan_ids=3`, with the list in the address and not in the body, also made a proposal for plan 4. `POST /revisions/:id/accept?beds=Front` accepts the whole proposal, much as in 1.
14. **`GET /healthz` answers `ok` while the database can't be reached,** though other requests get 503. A load balancer would go on sending callers to a copy that has lost it.
15. **The plant list is sorted by bytes,** so it goes Box, Yew, abelia, Érable.
