#!/usr/bin/env python3
# Voids, corrects and moves random histories on the built server, and compares each answer with a plain
# model that shares no code with it.
import random
from collections import Counter
from fractions import Fraction
from types import SimpleNamespace

from harness import add_client, add_test, call, move, register, send, with_server

outcomes = Counter()


class Refused(Exception):
    pass


# `entries` maps a number to its kind and its latest figures, which are None if it's void.
def work_out(entries, tests):
    tubes, ended, spoiled, reserve, count = {}, {}, set(), 1000, 0
    balance = dict.fromkeys(["received_ul", "diluent_ul", "spilled_ul", "tested_ul"], 0)
    for number, (kind, figures) in entries.items():

        def need(is_possible):
            if not is_possible:
                raise Refused("breaks_history", f"entry {number} ")

        count += kind in ("bottle", "portion", "dilution")
        if figures is None:
            continue
        draws = [figures] if kind == "spill" else figures.get("draws", [])
        for draw in draws:
            need(draw["tube"] in tubes and draw["volume_ul"] <= tubes[draw["tube"]].volume)
            tubes[draw["tube"]].volume -= draw["volume_ul"]
        drawn = sum(draw["volume_ul"] for draw in draws)
        strengths = {tubes[draw["tube"]].strength for draw in draws}

        if kind == "bottle":
            tubes[count] = SimpleNamespace(volume=figures["volume_ul"], strength=1, residue=200)
            balance["received_ul"] += figures["volume_ul"]
        elif kind in ("portion", "dilution"):
            need(len(strengths) == 1)
            volume = drawn + figures.get("diluent_ul", 0)
            tubes[count] = SimpleNamespace(volume=volume, strength=strengths.pop() * Fraction(drawn, volume), residue=50)
            need(tubes[count].strength.denominator <= 10**18)
            balance["diluent_ul"] += volume - drawn
        elif kind == "spill":
            balance["spilled_ul"] += drawn
        elif kind == "release":
            reserve -= figures["volume_ul"]
            need(reserve >= 0)
        else:
            test = figures["test"]
            need(test in tests)
            if kind == "run" and (drawn < tests[test].volume or strengths != {tests[test].strength}):
                spoiled.add(number)
                balance["spilled_ul"] += drawn
            else:
                need(test not in ended)
                ended[test] = "done" if kind == "run" else "canceled"
                balance["tested_ul"] += drawn

    spare = [tube.volume - tube.residue for tube in tubes.values() if tube.strength == 1]
    missing = max(reserve - sum(part for part in spare if part >= 10), 0)
    return SimpleNamespace(tubes=tubes, ended=ended, spoiled=spoiled, reserve=reserve, missing=missing, balance=balance)


class Sample:
    # `tokens` has each client's, by their id.
    def __init__(self, tokens):
        volume = random.choice([1500, 2500])
        self.tokens, self.clients, self.asked_of, self.left_behind = tokens, [min(tokens)], {}, []
        self.path = register(self.clients[0], volume)
        self.entries, self.tests = {1: ("bottle", {"volume_ul": volume})}, {}
        self.first_listed, self.corrected_by = {}, {}

    def made_up(self, kind):
        def draw():
            return {"tube": random.choice([1, random.randint(1, 7)]), "volume_ul": random.choice([9, 20, 50, 50, 100, 100, 400])}

        draws = {"draws": [draw() for _ in range(random.choice([1, 1, 2]))]}
        test = {"test": random.randint(1, len(self.tests) + 1)}
        return {
            "bottle": {"volume_ul": random.choice([300, 1500, 2500])},
            "release": {"volume_ul": random.choice([50, 600])},
            "spill": draw(),
            "portion": draws,
            "dilution": draws | {"diluent_ul": random.choice([9, 50, 100, 100, 450, 900, 9950])},
            "run": draws | test,
            "cancel": test,
        }[kind]

    def record(self, kind, figures):
        route, body = {
            "bottle": ("bottles", figures),
            "spill": ("spills", figures),
            "release": ("releases", figures | {"reason": "Retest"}),
            "cancel": (f"tests/{figures.get('test')}/cancel", {"reason": "Withdrawn"}),
        }.get(kind, ("steps", figures | {"kind": kind}))
        status, answer = send("POST", f"{self.path}/{route}", body)
        assert status in (201, 409), answer
        if status == 201:
            self.entries[answer["entry"]] = (kind, figures)
        return status

    # Returns the tests that are reopened.
    def judge(self, number, figures):
        if number not in self.entries:
            raise Refused("not_correctable" if number in self.first_listed else "no_such_entry", "")
        kind, old = self.entries[number]
        if kind == "cancel" if figures else number == 1 or old is None:
            raise Refused("not_correctable", "")
        if figures and "draws" in figures:
            parts = [draw["volume_ul"] for draw in figures["draws"]]
            parts += [figures["diluent_ul"]] if kind == "dilution" else []
            if min(parts) < 10:
                raise Refused("too_small", "")
            if kind != "run" and sum(parts) > 10_000:
                raise Refused("overfull", "")
        before = work_out(self.entries, self.tests)
        after = work_out(self.entries | {number: (kind, figures)}, self.tests)
        if after.missing > before.missing and kind not in ("bottle", "spill"):
            raise Refused("reserved", "")
        return sorted(before.ended.keys() - after.ended.keys())

    def put_right(self):
        number = random.choice([*self.entries, random.randint(1, len(self.first_listed) + 1)])
        kind, _ = self.entries.get(number, ("spill", None))
        choices = [None, self.made_up(kind), self.made_up(kind)]
        if kind in ("portion", "dilution", "run"):
            choices.append(figures_of(self.first_listed[number]))
        figures = random.choice(choices)
        route = "correct" if figures else "void"
        status, answer = send("POST", f"{self.path}/entries/{number}/{route}", (figures or {}) | {"reason": "Typo"})
        try:
            reopened = self.judge(number, figures)
        except Refused as refusal:
            code, words = refusal.args
            assert status == 409 and answer["code"] == code and words in answer["error"], (refusal, answer)
            outcomes[code] += 1
            return
        assert (status, answer) == (201, {"entry": len(self.first_listed) + 1, "reopened_tests": reopened}), answer
        self.entries[number], self.corrected_by[number] = (kind, figures), answer["entry"]
        outcomes[f"{route} {kind}"] += 1

    def move(self):
        client = random.choice([1, *self.tokens])
        if client in (1, self.clients[-1]):
            code = "no_such_client" if client == 1 else "same_client"
            status, answer = send("POST", f"{self.path}/move", {"client_id": client, "reason": "Wrong client"})
            assert (status, answer["code"]) == (409, code), answer
            outcomes[code] += 1
            return
        self.left_behind = [ask | {"status": ask["status"].replace("open", "withdrawn")} for ask in self.requests().values()]
        plan = call("GET", f"{self.path}/plan")
        assert move(self.path, client) == len(self.first_listed) + 1
        assert call("GET", f"{self.path}/plan") == plan
        self.clients.append(client)
        outcomes["move"] += 1

    # The sample's requests as the clients list them, by id.
    def requests(self):
        found = {}
        for client, token in self.tokens.items():
            listed = call("GET", "/requests", token=token)["items"]
            assert all(ask["client_id"] == client for ask in listed)
            found |= {ask["id"]: ask for ask in listed if f"/samples/{ask['sample_id']}" == self.path}
        return found

    def act(self):
        choice = random.randrange(11)
        if choice < 1:
            test = SimpleNamespace(volume=random.choice([50, 100]), strength=Fraction(1, random.choice([1, 2, 10, 100])))
            self.tests[add_test(self.path, test.volume, test.strength)[1]["test"]] = test
        elif choice < 4:
            for step in call("GET", f"{self.path}/plan")["steps"][:2]:
                assert self.record(step["kind"], figures_of(step)) == 201
        elif choice < 6:
            kind = random.choice(["bottle", "release", "spill", "portion", "dilution", "run", "cancel"])
            self.record(kind, self.made_up(kind))
        elif choice < 10:
            self.put_right()
        else:
            self.move()

    def check(self):
        books, shown = work_out(self.entries, self.tests), call("GET", self.path)
        assert [(tube["tube"], tube["volume_ul"], tube["strength"]) for tube in shown["tubes"]] == [
            (number, tube.volume, str(tube.strength)) for number, tube in books.tubes.items()
        ]
        assert [test["status"] for test in shown["tests"]] == [books.ended.get(test, "pending") for test in self.tests]
        assert (shown["balance"], shown["reserve_ul"], shown["reserve_missing_ul"]) == (books.balance, books.reserve, books.missing)

        listed = call("GET", f"{self.path}/entries?limit=100")["items"]
        assert len(listed) >= len(self.first_listed)
        for entry in listed:
            number = entry["entry"]
            assert entry.pop("spoiled", False) == (number in books.spoiled)
            assert entry.pop("corrected_by", None) == self.corrected_by.get(number)
            assert self.first_listed.setdefault(number, entry) == entry
        outcomes["spoiled"] += bool(books.spoiled)

        moves = [(entry["from_client_id"], entry["to_client_id"]) for entry in listed if entry["kind"] == "move"]
        assert moves == list(zip(self.clients, self.clients[1:]))
        for client, token in self.tokens.items():
            ids = [sample["id"] for sample in call("GET", "/samples", token=token)["items"]]
            assert (shown["id"] in ids) == (client == self.clients[-1])

        status, answer = send("POST", f"{self.path}/requests")
        if status == 201:
            self.asked_of[answer["id"]] = self.clients[-1]
        requests = self.requests()
        assert {id: ask["client_id"] for id, ask in requests.items()} == self.asked_of
        assert all(requests[ask["id"]] == ask for ask in self.left_behind)
        asked = [ask["volume_ul"] for ask in call("GET", "/requests?status=open")["items"] if ask["sample_id"] == shown["id"]]
        assert sum(asked) == call("GET", f"{self.path}/plan")["shortfall_ul"]


def figures_of(step):
    return {field: step[field] for field in ("draws", "diluent_ul", "test") if field in step}


def main(pairs=10):
    random.seed(1)
    for _ in range(pairs):
        tokens = {client: call("POST", f"/accounts/{client}/token")["token"] for client in [add_client() for _ in range(3)]}
        for sample in [Sample(tokens), Sample(tokens)] * 77:
            sample.check()
            sample.act()

    # Each of the six kinds was corrected, all seven were voided, each of eight refusals was met, some
    # run was spoiled and some sample moved.
    assert len(+outcomes) == 23, outcomes
    print(dict(outcomes))


with_server(main)
