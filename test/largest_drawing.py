#!/usr/bin/env python3
"""Reads the largest drawing back through the built server, and sends the reply as the next one."""
import time

from largest import add_person, add_plant, call, most_beds, with_server


def run():
    (_, designer), (client_id, client) = add_person("designer"), add_person("client")
    plants = [add_plant(designer, number, 50) for number in range(11)]
    beds = most_beds(plants[:10])
    for patch in beds[0]["patches"]:
        patch["area_m2"] = 99_999.99
    drawn = call(designer, "POST", "/plans", {"name": "Park", "client_id": client_id, "beds": beds})
    path = f"/plans/{drawn['id']}"
    call(client, "POST", f"/revisions/{drawn['revision_id']}/reject", {})

    began = time.time()
    shown = call(designer, "GET", f"{path}/drawing")
    print(f"reading it back took {time.time() - began:.2f} s")
    assert shown == {"beds": beds}

    call(designer, "PUT", f"{path}/beds", shown, escapes=True)
    report = call(designer, "POST", "/substitutions", {"plant_id": plants[0], "substitute_ids": plants[10:]})
    call(client, "POST", f"/revisions/{report['plans'][0]['revision_id']}/accept", {})
    assert call(designer, "GET", f"{path}/drawing") == shown


with_server(run)
