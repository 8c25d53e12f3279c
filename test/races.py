#!/usr/bin/env python3
# Races real callers on the built server.
import random
from concurrent.futures import ThreadPoolExecutor

from harness import add_client, add_test, call, check_books, register, report, send, with_server


def analysts_race(client):
    sample = register(client, 1200 + 20 * 100)
    portion = {"kind": "portion", "draws": [{"tube": 1, "volume_ul": 100}]}
    with ThreadPoolExecutor(8) as pool:
        replies = list(pool.map(lambda _: send("POST", f"{sample}/steps", portion), range(40)))
    assert sorted(status for status, _ in replies) == [201] * 20 + [409] * 20, replies
    assert check_books(sample)["tubes"][0]["volume_ul"] == 1200


def requests_race_with_releases(client):
    release = {"volume_ul": 100, "reason": "Retest"}
    with ThreadPoolExecutor(2) as pool:
        for _ in range(200):
            sample = register(client, 1200)
            add_test(sample, 100, 1)
            calls = [("POST", f"{sample}/requests"), ("POST", f"{sample}/releases", release)]
            random.shuffle(calls)
            statuses = sorted(pool.map(lambda request: send(*request)[0], calls))
            assert statuses in ([201, 201], [201, 409]), statuses
    assert call("GET", "/requests?status=open")["items"] == []


def moves_race_with_other_work(client, other):
    with ThreadPoolExecutor(4) as pool:
        for _ in range(30):
            sample = register(client, 1000)
            first = call("POST", f"{sample}/requests")
            calls = [
                ("POST", f"{sample}/move", {"client_id": other, "reason": "Wrong client"}),
                ("POST", f"{sample}/spills", {"tube": 1, "volume_ul": 50}),
                ("POST", f"{sample}/entries/1/correct", {"volume_ul": 900, "reason": "Mistyped"}),
                ("POST", f"{sample}/requests"),
            ]
            statuses = list(pool.map(lambda request: send(*request)[0], calls))
            listed = [ask for ask in call("GET", "/requests?status=open")["items"] if ask["sample_id"] == first["sample_id"]]
            outcome = statuses, [(ask["client_id"], ask["volume_ul"]) for ask in listed]
            assert outcome in (([201, 201, 201, 409], []), ([201] * 4, [(other, 550)])), outcome


def main():
    client = add_client()
    analysts_race(client)
    requests_race_with_releases(client)
    moves_race_with_other_work(client, add_client())
    report("races")


with_server(main)
