#!/usr/bin/env python3
# Changes the tests of the largest samples while their plans are under way. Run it after `stet build`:
#   DATA=$(mktemp -d) PROGRAM=tmp/main URL=http://127.0.0.1:8080 PYTHONPATH=test kit/bin/with-database slow/plans.py
import random
from fractions import Fraction

from harness import add_client, add_test, call, report, set_limits, with_server
from large_samples import short_sample


def change_tests(sample):
    call("POST", f"{sample}/tests/100/cancel", {"reason": "Withdrawn"})
    assert add_test(sample, 1_000_000, Fraction(1, 2))[0] == 201


def main():
    client = add_client()
    random.seed(1)
    short_sample(client, 400, lambda: Fraction(random.randint(1, 9_999), 10_000), 500, change_tests)
    report("four digits")

    set_limits(1, 1_000_000)
    short_sample(client, 400, lambda: Fraction(random.randint(1, 10**6), 897612484786617600), 1_000_000, change_tests)
    report("awkward strengths")


with_server(main)
