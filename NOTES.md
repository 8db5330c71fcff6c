# Notes

## Open questions about the spec
None.

## Rules that must always hold
1. A bed that I approved changes only when I accept that bed or the whole revision, and then exactly as I was shown.
2. A substitute suits my bed's light and soil and isn't something that I excluded, both when it's proposed and when I accept it.
3. Each bed gets the first of my substitutes that suits it.
4. A plant count is a whole number, rounded up, so no patch is left short.
5. A substitution or a swap keeps each bed's planted area, and leaves my other plants and waiting substitutes alone, even when it chooses again.
6. A swap or a decision on some beds changes only the beds that I name. It never approves, alters or loses a change that's waiting in another.
7. The list that I install from is the one that the client approved.
8. Nobody sees my plan but its designer, its client and its installer.
9. Nobody can take all of the database's connections by sending many writes at once.
10. Changes to my plans that overlap end as if one had come first, and nobody's changes make my substitution start again.
11. I can always read back the drawing that I last sent, and turning down a substitution or a swap never loses it.
12. A write never goes ahead with its body or its query ignored.
13. No new plant has the name of another, whatever its case, spaces or invisible characters.

## Other rules

**Patches and the plant list**
- Plants stand on a square grid, so a count is area / spacing², rounded up. The patches that are combined are those of the dropped plant and of its substitute, in one bed, and their areas are added before the rounding. Two patches of any other plant stay as they were drawn.
- A patch's `replaces` names the plants whose place it took, and not what those had replaced. So swapping back doesn't undo a swap: the bed stays changed, and the plant that's back counts as a substitute. Withdrawing the bed does undo it.
- A bed doesn't grow as one substitute follows another, apart from the base's patches that come back when it's chosen for again.
- A bed's conditions and a client's exclusions don't bind what the designer draws herself.
- A new exclusion, or a change to the catalog, alters no existing patch, and nobody is warned. Each keeps the spacing that it was counted at, even while it waits. The plant list doesn't say that an approved plant has since become unavailable, unsuited or excluded.
- The plant list is sorted by its names' bytes, so it goes Box, Yew, abelia, Érable.

**Substitutions**
- A substitution neither needs the dropped plant to be marked unavailable, nor marks it.
- A plan with an open proposal has that proposal's plants and its base's: for a substitution, for its limit of plans, and in the list of plans by plant. An installer learns only of what's approved.
- A substitution also reports each plan where a waiting substitute newly replaces the dropped plant. That plan obeys `plan_ids` and counts toward the limit, but isn't in the list of plans by plant.
- To find those, a substitution also reads each plan with an open proposal where the dropped plant's substitute is already approved. These don't count toward the limit, and nothing limits how many there are.
- A substitution reads the plants that it names as it starts. It reads a client's exclusions, and any other waiting substitutes, as it comes to each plan.
- The largest substitution can take 20 s and 250 MB of memory, for a report of about 100 MB. A report of over 1 MiB isn't kept, so a retry under the same `Idempotency-Key` gets 409 `already_done`.

**Choosing again**
- A substitution chooses again for what a swap put in, as for any waiting substitute, but a swap itself never chooses again.
- The usual rules then apply to the whole bed. So the new substitute is combined with any waiting patch of the same plant, and also replaces any of the dropped plant that's waiting there.
- A waiting patch counts as mixed while another waiting patch replaces its own plant, even if its area agrees by chance. Once that other patch has been replaced too, it no longer does. Choosing again can then bring back a patch of the base's that the designer had swapped out, and that patch is no conflict, even if it's now excluded.
- If the approved patch already named all that a waiting patch replaces, the waiting one newly replaces all of them. So it counts as mixed unless it names just the dropped plant.

**Decisions**
- Accepting every changed bed by name also approves another bed's new order, as the whole accept does. If a changed bed is left waiting, the unchanged beds keep the base's order.
- A decision that leaves beds waiting makes its proposal `superseded`. The revisions that it makes keep that proposal's `created_at`, so that it doesn't tell an installer that other beds were left waiting.
- No route shows a closed revision, and only an open proposal has changes or conflicts to show. Any other gets 409 `not_proposed`, even the approved one.
- A decision is refused first for its caller, and then for a closed revision. After those, a whole one is refused for its body and then a conflict. One on beds is refused for `not_approved`, its body or an empty list, the first wrong name, and a conflict in a named bed, in that order.

**People and the catalog**
- The admin sees no plans, and can't decide for a client, but is trusted to hand out everyone's tokens. They may add more admins, who keep their tokens when `ADMIN_TOKEN` is changed. No route lists accounts.
- It's one practice. Designers share the catalog, and may name any client or installer by their id, but don't share their plans. So any designer can read a client's exclusions, by drawing them a plan.
- Any designer can correct any plant, and so take off a trait that another garden's client excludes. A correction's list replaces the old one, and no route shows who made it.
- Each time it starts, the server brings the saved plants' names under today's comparison, so those that an earlier build saved are taken too.
- A plant's name never changes, and plants and revisions are never deleted.
- Plans and revisions are numbered in order, so gaps in my ids show how many others were made, but not whose they are or what's in them.
- A name with a control character, such as a tab, or with a mark that changes the text's direction gets 400, even if it's also another plant's.

**The server**
- A write's query is refused as soon as its caller is known to be signed in, so before any 403 or 404. A `?` with nothing after it isn't a query.
- Changes to one designer's revisions take turns, so her clients' decisions wait while she substitutes. Thirteen or more clients who decide then can hold up other gardens until it ends.
- Each copy of the server works on two of a caller's writes at a time. The rest wait their turn, and get 429 `busy` after 15 s, with nothing saved.
- Nobody has a quota. Nothing limits a caller's rate, or how many plans, revisions and idempotency keys they store.
- `GET /healthz` answers `ok` even while the database can't be reached, though other requests then get 503.
