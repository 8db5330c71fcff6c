# Notes

## Open questions about the spec
None.

## Rules that must always hold
1. A bed that I approved changes only when I accept that bed or the whole revision, and then exactly as I was shown.
2. A substitute always suits my bed's light and soil, and is never something that I excluded.
3. Each bed gets the first of my substitutes that suits it.
4. A plant count is a whole number, rounded up, so no patch is left short.
5. A substitution leaves the planted area of each bed the same, and my other plants alone.
6. The list that I install from is the one that the client approved.
7. Nobody sees my plan but its designer, its client and its installer.
8. Nobody can take all of the database's connections by sending many writes at once.
9. Changes to my plans that overlap end as if one had come first, and nobody's changes make my substitution start again.
10. Turning down a substitution never loses my drawing.
11. Choosing again keeps each bed's planted area, and leaves my other waiting substitutes in place.
12. Deciding on some beds never approves, alters or loses the waiting change in any other bed.
13. Nothing that I accept, bed by bed or whole, has a new substitute that's unsuited to its bed or excluded.
14. A swap changes only the bed that I name, and keeps its planted area.
15. A swap never alters or loses a change that's waiting in another bed.
16. A write never goes ahead with its body or its query ignored.
17. No new plant has the name of another, whatever its case, spaces or invisible characters.
18. I can always read back the drawing that I last sent.

## Other rules
- Plants stand on a square grid, so a count is area / spacing², rounded up.
- The patches that match are those of the dropped plant and of its substitute, in one bed. Their areas are added first, and rounded once. Two patches of any other plant stay as they were drawn.
- A bed that no substitute suits keeps the dropped plant, and the designer is told why. The plan's other beds still change.
- A bed's conditions and a client's exclusions don't bind what the designer draws herself.
- A plan has one open proposal. A substitution or a swap builds on it and takes its place. So does a decision on some of its beds, which leaves it `superseded`.
- A plan's *base* is its approved revision or, if it has none, the drawing that its designer last sent.
- A proposal's bed is *changed* when its patches differ from the base's in anything but their order. Only a changed bed can be decided on by itself, and a drawing has none.
- Accepting every changed bed by name also approves another bed's new order, as the whole accept does. If a changed bed is left waiting, the unchanged beds keep the base's order.
- A write's query is refused as soon as its caller is known to be signed in, so before any 403 or 404. A `?` with nothing after it isn't a query.
- A whole decision is refused first for its caller, then for a closed revision, its body, and a conflict, in that order.
- A decision on beds is refused first for its caller, then for a closed revision, `not_approved`, its body or an empty list, the first wrong name, and a conflict in a named bed, in that order.
- The revisions that a decision on some beds makes keep the proposal's `created_at`, so that it doesn't tell an installer that other beds were left waiting.
- When a never-approved plan's substitutions are rejected or withdrawn, its base is proposed again under a new id, counted as it was drawn. If a drawing itself is turned down, the plan has no beds until it's redrawn.
- A bed can't be accepted, by name or with its whole proposal, while a new substitute in it is unavailable, unsuited to it or excluded. The designer sends the substitution again, withdraws it, or replaces that substitute.
- When a substitution chooses again, the usual rules apply to the whole bed. So the new substitute is combined with any waiting patch of the same plant, and also replaces any of the dropped plant that's waiting there.
- Choosing again can bring back a patch of the base's that the designer had swapped out, once the swaps that show it have been replaced too. That patch is no conflict, even if it's now excluded.
- A waiting patch counts as mixed, and isn't chosen again, while another waiting patch replaces its own plant, even if its area agrees by chance. Once that other patch has been replaced too, it no longer counts as mixed.
- If the approved patch already named all that a waiting patch replaces, the waiting one newly replaces all of them. So it's only chosen again if it names just the dropped plant.
- A swap to a plant that's unsuited to the bed or excluded is refused. One to an unavailable plant is proposed with no warning, and is then a conflict.
- Swapping back doesn't undo a swap. The bed stays changed, and the plant that's back counts as a substitute. Withdrawing the bed does undo it.
- A swap never chooses again, but what it puts in is a waiting substitute like any other. Once that's in conflict, a substitution of the plant that it replaced only chooses again for it if the base's bed has that plant. Otherwise it just reports the conflict.
- A new exclusion, or a change to the catalog, alters no existing patch. Each keeps the spacing that it was counted at, even while it waits, and nobody is warned.
- The plant list doesn't say that an approved plant has since become unavailable, unsuited or excluded.
- The plant list is sorted by its names' bytes, so it goes Box, Yew, abelia, Érable.
- A patch's `replaces` names the plants whose place it took, and not what those had replaced.
- A substitution neither needs the dropped plant to be marked unavailable, nor marks it.
- A plant's name never changes. Plants, plans and revisions are never deleted.
- A plan's client and designer never change.
- A plan with an open proposal has that proposal's plants and its base's: for a substitution, for its limit of plans, and in the list of plans by plant. An installer learns only of what's approved.
- A substitution also reports each plan where a waiting substitute newly replaces the dropped plant. That plan obeys `plan_ids` and counts toward the limit, but isn't in the list of plans by plant.
- A substitution's report of over 1 MiB isn't kept, so a retry under the same `Idempotency-Key` gets 409 `already_done`.
- Changes to one designer's revisions take turns, so her clients' decisions wait while she substitutes. A substitution reads the plants that it names as it starts. It reads a client's exclusions, and any other waiting substitutes, as it comes to each plan.
- Each copy of the server works on two of a caller's writes at a time. The rest wait their turn, and get 429 `busy` after 15 s, with nothing saved.
- Thirteen or more clients who decide during their designer's substitution can hold up other gardens until it ends.
- The admin sees no plans, and can't decide for a client, but is trusted to hand out everyone's tokens.
- It's one practice. Designers share the catalog, and may name any client or installer by their id, but don't share their plans. So any designer can read a client's exclusions, by drawing them a plan.
- Any designer can correct any plant, and so take off a trait that another garden's client excludes. A correction's list replaces the old one, and no route shows who made it.
- Plans and revisions are numbered in order, so gaps in my ids show how many others were made, but not whose they are or what's in them.
- A name with a control character, such as a tab, or with a mark that changes the text's direction gets 400, even if it's also another plant's.
- The admin may add more admins, who keep their tokens when `ADMIN_TOKEN` is changed. No route lists accounts.
- Nobody has a quota. Nothing limits a caller's rate, or how many plans, revisions and idempotency keys they store.
- `GET /healthz` answers `ok` even while the database can't be reached.
