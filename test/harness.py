# Starts the built server and calls its routes, for the scripts here and in slow/.
import json, os, subprocess, time, urllib.error, urllib.request

TOKEN = "the-admin-token-for-this-script"
slowest = {}


def send(method, path, body=None, token=TOKEN):
    data = None if body is None else json.dumps(body).encode()
    headers = {"authorization": f"Bearer {token}", "content-type": "application/json"}
    request = urllib.request.Request(os.environ["URL"] + path, data, headers, method=method)
    began = time.monotonic()
    try:
        with urllib.request.urlopen(request, timeout=60) as reply:
            status, answer = reply.status, json.load(reply)
    except urllib.error.HTTPError as refusal:
        status, answer = refusal.code, json.load(refusal)
    route = method + " " + "/".join(part for part in path.split("/") if not part.isdigit())
    slowest[route] = max(slowest.get(route, 0), time.monotonic() - began)
    return status, answer


def call(method, path, body=None, token=TOKEN):
    status, answer = send(method, path, body, token)
    assert status < 300, (method, path, status, answer)
    return answer


def set_limits(min_draw, capacity):
    limits = {"min_draw_ul": min_draw, "tube_capacity_ul": capacity}
    call("PUT", "/limits", limits | {"tube_residue_ul": 50, "bottle_residue_ul": 200})


def add_client():
    return call("POST", "/accounts", {"name": "Acme", "role": "client"})["id"]


def register(client, volume):
    new = {"client_id": client, "product": "Syrup", "volume_ul": volume, "reserve_ul": 1000}
    return f"/samples/{call('POST', '/samples', new)['id']}"


def add_test(sample, volume, strength):
    return send("POST", f"{sample}/tests", {"name": "Assay", "volume_ul": volume, "strength": str(strength)})


# Checks that the sample is then as it was, but for its client.
def move(sample, client):
    shown = call("GET", sample)
    entry = call("POST", f"{sample}/move", {"client_id": client, "reason": "Wrong client"})["entry"]
    assert call("GET", sample) == shown | {"client_id": client}
    return entry


def check_books(sample):
    shown = call("GET", sample)
    books = shown["balance"]
    remaining = books["received_ul"] + books["diluent_ul"] - books["spilled_ul"] - books["tested_ul"]
    assert sum(tube["volume_ul"] for tube in shown["tubes"]) == remaining
    assert sum(tube["reserved_ul"] for tube in shown["tubes"]) >= shown["reserve_ul"]
    return shown


def report(what):
    print(what, {route: round(seconds, 2) for route, seconds in slowest.items() if seconds >= 0.1}, flush=True)
    slowest.clear()


def with_server(scene):
    server = subprocess.Popen([os.environ["PROGRAM"]], env=os.environ | {"ADMIN_TOKEN": TOKEN})
    try:
        for _ in range(300):
            try:
                urllib.request.urlopen(os.environ["URL"] + "/healthz", timeout=5).close()
                break
            except OSError:
                time.sleep(0.1)
        scene()
    finally:
        server.terminate()
        server.wait()
