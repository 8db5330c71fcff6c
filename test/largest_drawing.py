#!/usr/bin/env python3
"""Reads the largest drawing back through the built server, and sends the reply as the next one."""
from harness import Garden, add_plant, call, most_beds, timed, with_server


def run():
    garden = Garden()
    designer, client = garden.designer, garden.client
    plants = [add_plant(designer, number, 50) for number in range(11)]
    beds = most_beds(plants[:10])
    for patch in beds[0]["patches"]:
        patch["area_m2"] = 99_999.99
    drawn = garden.draw(beds)
    path = f"/plans/{drawn['id']}"
    call(client, "POST", f"/revisions/{drawn['revision_id']}/reject", {})

    shown = timed(designer, "GET", f"{path}/drawing")
    assert shown == {"beds": beds}

    call(designer, "PUT", f"{path}/beds", shown, escapes=True)
    report = call(designer, "POST", "/substitutions", {"plant_id": plants[0], "substitute_ids": plants[10:]})
    call(client, "POST", f"/revisions/{report['plans'][0]['revision_id']}/accept", {})
    assert call(designer, "GET", f"{path}/drawing") == shown


with_server(run)
