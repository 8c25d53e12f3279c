#!/usr/bin/env python3
# Runs the built server on samples that are as large as its quotas allow.
import json, os, random, subprocess, time, urllib.error, urllib.request
from fractions import Fraction

TOKEN = "the-admin-token-for-this-script"
slowest = {}


def send(method, path, body=None, token=TOKEN):
    data = None if body is None else json.dumps(body).encode()
    headers = {"authorization": f"Bearer {token}", "content-type": "application/json"}
    request = urllib.request.Request(os.environ["URL"] + path, data, headers, method=method)
    began = time.monotonic()
    try:
        with urllib.request.urlopen(request, timeout=60) as reply:
            status, answer = reply.status, json.load(reply)
    except urllib.error.HTTPError as refusal:
        status, answer = refusal.code, json.load(refusal)
    route = method + " " + "/".join(part for part in path.split("/") if not part.isdigit())
    slowest[route] = max(slowest.get(route, 0), time.monotonic() - began)
    return status, answer


def call(method, path, body=None, token=TOKEN):
    status, answer = send(method, path, body, token)
    assert status < 300, (method, path, status, answer)
    return answer


def set_limits(min_draw, capacity):
    limits = {"min_draw_ul": min_draw, "tube_capacity_ul": capacity}
    call("PUT", "/limits", limits | {"tube_residue_ul": 50, "bottle_residue_ul": 200})


def add_client():
    return call("POST", "/accounts", {"name": "Acme", "role": "client"})["id"]


def register(client, volume):
    new = {"client_id": client, "product": "Syrup", "volume_ul": volume, "reserve_ul": 1000}
    return f"/samples/{call('POST', '/samples', new)['id']}"


def add_test(sample, volume, strength):
    return send("POST", f"{sample}/tests", {"name": "Assay", "volume_ul": volume, "strength": str(strength)})


# Checks that the sample is then as it was, but for its client.
def move(sample, client):
    shown = call("GET", sample)
    entry = call("POST", f"{sample}/move", {"client_id": client, "reason": "Wrong client"})["entry"]
    assert call("GET", sample) == shown | {"client_id": client}
    return entry


def check_books(sample):
    shown = call("GET", sample)
    books = shown["balance"]
    remaining = books["received_ul"] + books["diluent_ul"] - books["spilled_ul"] - books["tested_ul"]
    assert sum(tube["volume_ul"] for tube in shown["tubes"]) == remaining
    assert sum(tube["reserved_ul"] for tube in shown["tubes"]) >= shown["reserve_ul"]
    return shown


# The sample has `stock` dilutions, each of another strength, and then an empty bottle and 100 tests.
# Returns the plan once the client has sent what they were asked for.
def short_sample(client, stock, strengths, most_volume, midway=lambda sample: None):
    sample = register(client, 1200 + 10 * stock)
    for at in range(stock):
        draws = [{"tube": 1, "volume_ul": 10}]
        call("POST", f"{sample}/steps", {"kind": "dilution", "draws": draws, "diluent_ul": 60 + at})
    for strength in [1] + [strengths() for _ in range(99)]:
        assert add_test(sample, random.randint(1, most_volume), strength)[0] == 201
    assert add_test(sample, 1, 1)[1]["code"] == "too_many_tests"

    short = call("GET", f"{sample}/plan")
    asked = call("POST", f"{sample}/requests")["volume_ul"]
    assert asked == short["shortfall_ul"] > 0
    move(sample, add_client())
    assert call("POST", f"{sample}/requests")["volume_ul"] == asked
    for step in short["steps"][:1]:
        call("POST", f"{sample}/steps", step)
    midway(sample)
    call("PUT", "/limits", call("GET", "/limits"))
    call("POST", f"{sample}/entries/1/correct", {"reason": "Mistyped", "volume_ul": 1201 + 10 * stock})
    call("POST", f"{sample}/bottles", {"volume_ul": call("GET", "/requests?status=open")["items"][0]["volume_ul"]})
    assert call("GET", "/requests?status=open")["items"] == []

    plan = call("GET", f"{sample}/plan")
    assert plan["shortfall_ul"] == 0
    assert {test["outlook"] for test in plan["tests"]} <= {"planned", "beyond_limits"}
    return sample, plan


def report(what):
    print(what, {route: round(seconds, 2) for route, seconds in slowest.items() if seconds >= 0.1}, flush=True)
    slowest.clear()


def main():
    client = add_client()
    random.seed(1)
    sample, plan = short_sample(client, 0, lambda: Fraction(1, random.randint(2, 10_000)), 5_000)
    for step in plan["steps"]:
        call("POST", f"{sample}/steps", step)
    assert all(test["status"] == "done" for test in check_books(sample)["tests"])
    report("100 tests")

    short_sample(client, 400, lambda: Fraction(random.randint(1, 999), 10 ** random.randint(3, 18)), 5_000)
    report("400 in stock")
    short_sample(client, 0, lambda: Fraction(1, random.randint(2, 100)), 1_000_000)
    report("too many tubes")

    # This denominator has over 100,000 divisors.
    set_limits(1, 1_000_000)
    short_sample(client, 400, lambda: Fraction(random.randint(1, 10**6), 897612484786617600), 1_000_000)
    report("awkward strengths")


def with_server(scene):
    server = subprocess.Popen([os.environ["PROGRAM"]], env=os.environ | {"ADMIN_TOKEN": TOKEN})
    try:
        for _ in range(300):
            try:
                urllib.request.urlopen(os.environ["URL"] + "/healthz", timeout=5).close()
                break
            except OSError:
                time.sleep(0.1)
        scene()
    finally:
        server.terminate()
        server.wait()


if __name__ == "__main__":
    with_server(main)
