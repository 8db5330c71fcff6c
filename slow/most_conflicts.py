#!/usr/bin/env python3
"""Asks for the largest report, in which every patch of the largest plans is in conflict, and then
brings back each plan's drawing. It takes two minutes, so the gate doesn't run it. Give it what a
script in test/ gets: PROGRAM, PORT, URL and an empty database in DATABASE_URL."""
import os, sys, time

sys.path.insert(0, os.path.join(os.path.dirname(os.path.abspath(__file__)), "..", "test"))
from harness import MOST_PLANS, Garden, add_plant, call, most_beds, with_server


def run():
    garden = Garden()
    designer, client = garden.designer, garden.client
    drawn = [add_plant(designer, number, 50) for number in range(10)]
    first_choices = [add_plant(designer, number, 80) for number in range(10, 20)]
    second_choice, third_choice = add_plant(designer, 20, 60), add_plant(designer, 40, 70)
    unsuited = [add_plant(designer, number, 30, "peat") for number in range(21, 40)]
    for _ in range(MOST_PLANS):
        garden.draw(most_beds(drawn))
    drawing = call(client, "GET", "/plans/1")["proposed"]["beds"]

    def substitute(dropped, chosen, outcome, conflicts):
        began = time.time()
        wanted = {"plant_id": dropped, "substitute_ids": unsuited + [chosen]}
        plans = call(designer, "POST", "/substitutions", wanted)["plans"]
        print(f"{outcome} with {conflicts} conflicts in each plan, in {time.time() - began:.1f} s")
        assert [(plan["outcome"], len(plan["conflicts"])) for plan in plans] == [(outcome, conflicts)] * MOST_PLANS
        return plans

    for dropped, chosen in zip(drawn, first_choices):
        substitute(dropped, chosen, "proposed", 0)
    call(client, "PUT", "/exclusions", {"plant_ids": first_choices, "traits": []})
    substitute(drawn[0], first_choices[0], "no_substitute", 1000)
    substitute(drawn[0], second_choice, "proposed", 900)

    # Once its own substitute waits, the second choice is in neither the proposals nor the drawings.
    substitute(second_choice, third_choice, "proposed", 900)
    plans = substitute(second_choice, third_choice, "already_proposed", 900)
    assert len(call(client, "GET", f"/plans?plant_id={drawn[0]}&limit=100")["items"]) == 100

    for plan in plans:
        person, verb = (client, "reject") if plan["plan_id"] % 2 else (designer, "withdraw")
        call(person, "POST", f"/revisions/{plan['revision_id']}/{verb}")
        assert call(client, "GET", f"/plans/{plan['plan_id']}")["proposed"]["beds"] == drawing


with_server(run)
