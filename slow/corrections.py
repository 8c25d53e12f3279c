#!/usr/bin/env python3
# Corrects and moves a sample that's as large as its quotas allow. Run it after `stet build`:
#   DATA=$(mktemp -d) PROGRAM=tmp/main URL=http://127.0.0.1:8080 PYTHONPATH=test kit/bin/with-database slow/corrections.py
from harness import add_client, add_test, call, check_books, move, register, report, send, set_limits, with_server


# Each of 500 tubes is made from the first, and 1,000 tests are run on them. The last 10 runs have as
# many draws as a request can hold.
def correct_busy_sample(client):
    sample = register(client, 10**9)
    first = {"draws": [{"tube": 1, "volume_ul": 500_000}], "diluent_ul": 500_000}
    call("POST", f"{sample}/steps", first | {"kind": "dilution"})
    for _ in range(499):
        call("POST", f"{sample}/steps", {"kind": "portion", "draws": [{"tube": 2, "volume_ul": 1000}]})
    for test in range(1, 1001):
        pooled = [{"tube": 3 + at % 499, "volume_ul": 1} for at in range(2100 if test > 990 else 1)]
        run = {"test": test, "draws": pooled if test > 900 else [{"tube": 1, "volume_ul": 1}]}
        add_test(sample, 1, "1/2" if test > 900 else 1)
        call("POST", f"{sample}/steps", run | {"kind": "run"})

    why = {"reason": "Mistyped"}
    assert call("POST", f"{sample}/entries/1501/correct", run | why)["reopened_tests"] == []
    other = first | why | {"diluent_ul": 499_999}
    assert call("POST", f"{sample}/entries/2/correct", other)["reopened_tests"] == list(range(901, 1001))
    assert check_books(sample)["balance"]["tested_ul"] == 900
    assert call("GET", f"{sample}/entries")["items"][1]["corrected_by"] == 1503
    assert send("POST", f"{sample}/entries/502/void", why)[1]["code"] == "too_many_tests"
    call("POST", f"{sample}/entries/2/correct", first | why)
    assert call("POST", f"{sample}/entries/1501/void", why)["reopened_tests"] == [1000]
    assert check_books(sample)["balance"]["spilled_ul"] == 0
    move(sample, add_client())


def main():
    set_limits(1, 1_000_000)
    correct_busy_sample(add_client())
    report("corrections")


with_server(main)
