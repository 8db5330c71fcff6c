#!/usr/bin/env python3
"""Takes the largest substitution, of the largest plans, through the built server, while
another designer goes on working. It has to choose again for every bed."""
import json, time, urllib.error
from concurrent.futures import ThreadPoolExecutor

from harness import MOST_PLANS, Garden, add_plant, call, most_beds, with_server


def run():
    garden = Garden()
    designer, client = garden.designer, garden.client
    dropped, kept, chosen, failed = [add_plant(designer, *plant) for plant in enumerate([50, 100, 80, 60])]
    unsuited = [add_plant(designer, number, 30, "peat") for number in range(4, 23)]
    beds = most_beds([dropped] + [kept] * 9)
    for _ in range(MOST_PLANS):
        garden.approved(beds)

    call(designer, "POST", "/substitutions", {"plant_id": dropped, "substitute_ids": unsuited + [failed]})
    call(designer, "PATCH", f"/plants/{failed}", {"is_available": False})

    wanted = {"plant_id": dropped, "substitute_ids": unsuited + [chosen]}
    neighbor = Garden()
    began = time.time()
    with ThreadPoolExecutor() as threads:
        substitution = threads.submit(call, designer, "POST", "/substitutions", wanted, key="once")
        while not substitution.done():
            neighbor.approved(beds[:1])
            time.sleep(0.2)
    report = substitution.result()
    print(f"substituted in {MOST_PLANS} plans in {time.time() - began:.1f} s")
    assert [plan["outcome"] for plan in report["plans"]] == ["proposed"] * MOST_PLANS

    # A reply this large isn't kept for a retry, which still mustn't replace the proposals.
    try:
        call(designer, "POST", "/substitutions", wanted, key="once")
        raise SystemExit("the retry wasn't refused")
    except urllib.error.HTTPError as refusal:
        assert (refusal.code, json.load(refusal)["code"]) == (409, "already_done")

    def counts(plan):
        listed = call(client, "GET", f"/plans/{plan['plan_id']}/plant-list")
        return {line["plant_id"]: line["count"] for line in listed["plants"]}

    for plan in report["plans"]:
        assert len(call(client, "GET", f"/plans/{plan['plan_id']}")["proposed"]["beds"]) == 100
        assert counts(plan) == {dropped: 1700, kept: 4500}
        call(client, "POST", f"/revisions/{plan['revision_id']}/accept")
        assert counts(plan) == {chosen: 700, kept: 4500}


with_server(run)
