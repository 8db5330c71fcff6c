#!/usr/bin/env python3
"""Shows the changes of the largest proposals, and decides on them bed by bed, through the built
server. One plan has the most beds, with the longest names, and one has the fullest bed."""
from harness import Garden, add_plant, call, longest_name, most_beds, timed, with_server


def run():
    garden = Garden()
    designer, client = garden.designer, garden.client
    plants = [add_plant(designer, number, 50) for number in range(20)]

    def propose(plan, dropped, chosen):
        wanted = {"plant_id": dropped, "substitute_ids": [chosen], "plan_ids": [plan]}
        return call(designer, "POST", "/substitutions", wanted)["plans"][0]["revision_id"]

    def decide(verb, revision, numbers):
        person = designer if verb == "withdraw" else client
        named = {"beds": [longest_name(number) for number in numbers]}
        return timed(person, "POST", f"/revisions/{revision}/beds/{verb}", named)["proposed_id"]

    def changes(revision):
        shown = timed(client, "GET", f"/revisions/{revision}/changes")
        return [(len(bed["removed"]), len(bed["added"])) for bed in shown["beds"]]

    def beds_of(plan, which):
        return call(client, "GET", f"/plans/{plan}")[which]["beds"]

    for verb in ["accept", "reject", "withdraw"]:
        for named in [99, 100]:
            plan = garden.approved(most_beds(plants[:10]))
            for dropped, chosen in zip(plants, plants[10:]):
                revision = propose(plan, dropped, chosen)
            assert changes(revision) == [(10, 10)] * 100

            base, proposed = beds_of(plan, "approved"), beds_of(plan, "proposed")
            rest = decide(verb, revision, range(named))
            assert (changes(rest) if rest else []) == [(10, 10)] * (100 - named)
            assert beds_of(plan, "approved") == (proposed[:named] + base[named:] if verb == "accept" else base)

        # Each patch that's removed is compared with all that stay.
        full, small = most_beds(plants[:1])[:2]
        full["patches"] = [{"plant_id": plants[at % 2], "area_m2": at + 1} for at in range(999)]
        plan = garden.approved([full, small])
        revision = propose(plan, plants[0], plants[2])
        assert changes(revision) == [(500, 1), (1, 1)]
        assert changes(decide(verb, revision, [0])) == [(1, 1)]


with_server(run)
