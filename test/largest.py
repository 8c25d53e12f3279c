#!/usr/bin/env python3
# Runs the built server on samples that are as large as its quotas allow.
import random
from fractions import Fraction

from harness import add_client, call, check_books, report, set_limits, with_server
from large_samples import short_sample


def main():
    client = add_client()
    random.seed(1)
    sample, plan = short_sample(client, 0, lambda: Fraction(1, random.randint(2, 10_000)), 5_000)
    for step in plan["steps"]:
        call("POST", f"{sample}/steps", step)
    assert all(test["status"] == "done" for test in check_books(sample)["tests"])
    report("100 tests")

    short_sample(client, 400, lambda: Fraction(random.randint(1, 999), 10 ** random.randint(3, 18)), 5_000)
    report("400 in stock")
    short_sample(client, 0, lambda: Fraction(1, random.randint(2, 100)), 1_000_000)
    report("too many tubes")

    # This denominator has over 100,000 divisors.
    set_limits(1, 1_000_000)
    short_sample(client, 400, lambda: Fraction(random.randint(1, 10**6), 897612484786617600), 1_000_000)
    report("awkward strengths")


with_server(main)
