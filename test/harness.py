"""What the scripts here and in slow/ share: the built server, its people, and the largest plans."""
import json, os, subprocess, time, urllib.request

ADMIN = "the-admin-token-for-this-script"
MOST_PLANS = 200


def call(token, method, path, body=None, key=None, escapes=False):
    headers = {"Authorization": f"Bearer {token}", "Content-Type": "application/json"}
    if key:
        headers["Idempotency-Key"] = key
    data = None if body is None else json.dumps(body, ensure_ascii=escapes).encode()
    request = urllib.request.Request(os.environ["URL"] + path, data, headers, method=method)
    with urllib.request.urlopen(request, timeout=150) as reply:
        return json.loads(reply.read() or "null")


def timed(token, method, path, body=None):
    """Prints how long a call took. Its body is escaped, so that it's as long as it can be."""
    began = time.time()
    reply = call(token, method, path, body, escapes=True)
    print(f"{method} {path} took {time.time() - began:.2f} s")
    return reply


def wait_for_server():
    for _ in range(600):
        try:
            return call(ADMIN, "GET", "/plants")
        except OSError:
            time.sleep(0.1)
    raise SystemExit("the server didn't start")


def with_server(scene):
    server = subprocess.Popen([os.environ["PROGRAM"]], env={**os.environ, "ADMIN_TOKEN": ADMIN})
    try:
        wait_for_server()
        scene()
    finally:
        server.terminate()
        server.wait()


def add_person(role):
    id = call(ADMIN, "POST", "/accounts", {"name": role, "role": role})["id"]
    return id, call(ADMIN, "POST", f"/accounts/{id}/token")["token"]


def longest_name(number):
    return str(number).ljust(100, "\N{HERB}")


def add_plant(designer, number, spacing, soil="loam"):
    plant = {"name": longest_name(number), "spacing_cm": spacing,
             "lights": ["full_sun"], "soils": [soil], "traits": []}
    return call(designer, "POST", "/plants", plant)["id"]


def most_beds(plant_ids):
    patches = [{"plant_id": id, "area_m2": 4.01} for id in plant_ids]
    return [{"name": longest_name(number), "light": "full_sun", "soil": "loam", "patches": patches}
            for number in range(100)]


class Garden:
    """A designer and her client, each as a token."""

    def __init__(self):
        _, self.designer = add_person("designer")
        self.client_id, self.client = add_person("client")

    def draw(self, beds):
        """Returns a new plan's `id` and `revision_id`."""
        return call(self.designer, "POST", "/plans", {"name": "Park", "client_id": self.client_id, "beds": beds})

    def approved(self, beds):
        """Returns the id of a new plan that the client has accepted."""
        drawn = self.draw(beds)
        call(self.client, "POST", f"/revisions/{drawn['revision_id']}/accept")
        return drawn["id"]
