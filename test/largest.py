#!/usr/bin/env python3
"""Takes the largest substitution, of the largest plans, through the built server, while
another designer goes on working. It has to choose again for every bed."""
import json, os, subprocess, time, urllib.error, urllib.request
from concurrent.futures import ThreadPoolExecutor

ADMIN = "the-admin-token-for-this-script"
PLANS = 200


def call(token, method, path, body=None, key=None, escapes=False):
    headers = {"Authorization": f"Bearer {token}", "Content-Type": "application/json"}
    if key:
        headers["Idempotency-Key"] = key
    data = None if body is None else json.dumps(body, ensure_ascii=escapes).encode()
    request = urllib.request.Request(os.environ["URL"] + path, data, headers, method=method)
    with urllib.request.urlopen(request, timeout=150) as reply:
        return json.loads(reply.read() or "null")


def wait_for_server():
    for _ in range(600):
        try:
            return call(ADMIN, "GET", "/plants")
        except OSError:
            time.sleep(0.1)
    raise SystemExit("the server didn't start")


def add_person(role):
    id = call(ADMIN, "POST", "/accounts", {"name": role, "role": role})["id"]
    return id, call(ADMIN, "POST", f"/accounts/{id}/token")["token"]


def longest_name(number):
    return str(number).ljust(100, "\N{HERB}")


def add_plant(designer, number, spacing, soil="loam"):
    plant = {"name": longest_name(number), "spacing_cm": spacing,
             "lights": ["full_sun"], "soils": [soil], "traits": []}
    return call(designer, "POST", "/plants", plant)["id"]


def most_beds(plant_ids):
    patches = [{"plant_id": id, "area_m2": 4.01} for id in plant_ids]
    return [{"name": longest_name(number), "light": "full_sun", "soil": "loam", "patches": patches}
            for number in range(100)]


def run():
    (_, designer), (client_id, client) = add_person("designer"), add_person("client")
    dropped, kept, chosen, failed = [add_plant(designer, *plant) for plant in enumerate([50, 100, 80, 60])]
    unsuited = [add_plant(designer, number, 30, "peat") for number in range(4, 23)]
    beds = most_beds([dropped] + [kept] * 9)
    for _ in range(PLANS):
        drawn = call(designer, "POST", "/plans", {"name": "Park", "client_id": client_id, "beds": beds})
        call(client, "POST", f"/revisions/{drawn['revision_id']}/accept")

    call(designer, "POST", "/substitutions", {"plant_id": dropped, "substitute_ids": unsuited + [failed]})
    call(designer, "PATCH", f"/plants/{failed}", {"is_available": False})

    wanted = {"plant_id": dropped, "substitute_ids": unsuited + [chosen]}
    (_, neighbor), (other_id, other_client) = add_person("designer"), add_person("client")
    began = time.time()
    with ThreadPoolExecutor() as threads:
        substitution = threads.submit(call, designer, "POST", "/substitutions", wanted, key="once")
        while not substitution.done():
            drawn = call(neighbor, "POST", "/plans", {"name": "Yard", "client_id": other_id, "beds": beds[:1]})
            call(other_client, "POST", f"/revisions/{drawn['revision_id']}/accept")
            time.sleep(0.2)
    report = substitution.result()
    print(f"substituted in {PLANS} plans in {time.time() - began:.1f} s")
    assert [plan["outcome"] for plan in report["plans"]] == ["proposed"] * PLANS

    # A reply this large isn't kept for a retry, which still mustn't replace the proposals.
    try:
        call(designer, "POST", "/substitutions", wanted, key="once")
        raise SystemExit("the retry wasn't refused")
    except urllib.error.HTTPError as refusal:
        assert (refusal.code, json.load(refusal)["code"]) == (409, "already_done")

    def counts(plan):
        listed = call(client, "GET", f"/plans/{plan['plan_id']}/plant-list")
        return {line["plant_id"]: line["count"] for line in listed["plants"]}

    for plan in report["plans"]:
        assert len(call(client, "GET", f"/plans/{plan['plan_id']}")["proposed"]["beds"]) == 100
        assert counts(plan) == {dropped: 1700, kept: 4500}
        call(client, "POST", f"/revisions/{plan['revision_id']}/accept")
        assert counts(plan) == {chosen: 700, kept: 4500}


def with_server(scene):
    server = subprocess.Popen([os.environ["PROGRAM"]], env={**os.environ, "ADMIN_TOKEN": ADMIN})
    try:
        wait_for_server()
        scene()
    finally:
        server.terminate()
        server.wait()


if __name__ == "__main__":
    with_server(run)
