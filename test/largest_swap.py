#!/usr/bin/env python3
"""Swaps plants in the largest plans, through the built server. One plan has the most beds, with the
longest names and a change waiting in each, and one has the fullest bed, of the largest area."""
from harness import Garden, add_plant, call, longest_name, most_beds, timed, with_server


def run():
    garden = Garden()
    designer, client = garden.designer, garden.client
    plants = [add_plant(designer, number, 50) for number in range(20)]
    closest = add_plant(designer, 20, 1)

    def proposed(plan):
        return call(client, "GET", f"/plans/{plan}")["proposed"]["beds"]

    def swap(plan, number, dropped):
        wanted = {"bed": longest_name(number), "plant_id": dropped, "substitute_id": closest}
        timed(designer, "POST", f"/plans/{plan}/swap", wanted)
        return proposed(plan)

    def counts(patches):
        return [(patch["plant_id"], patch["count"]) for patch in patches]

    plan = garden.approved(most_beds(plants[:10]))
    for dropped, chosen in zip(plants, plants[10:]):
        call(designer, "POST", "/substitutions", {"plant_id": dropped, "substitute_ids": [chosen]})
    before = proposed(plan)
    after = swap(plan, 99, plants[10])
    assert after[:99] == before[:99]
    assert after[99]["patches"][:9] == before[99]["patches"][1:]
    assert counts(after[99]["patches"][9:]) == [(closest, 40_100)]

    full = most_beds([])[0]
    full["patches"] = [{"plant_id": [plants[0], closest][at % 2], "area_m2": 1_000} for at in range(1_000)]
    [bed] = swap(garden.approved([full]), 0, plants[0])
    assert counts(bed["patches"]) == [(closest, 10_000_000_000)]


with_server(run)
