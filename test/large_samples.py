# Takes a sample with its full quota of pending tests through a request for more material.
import random

from harness import add_client, add_test, call, move, register


# The sample has `stock` dilutions, each of another strength, and then an empty bottle and 100 tests.
# Returns the plan once the client has sent what they were asked for.
def short_sample(client, stock, strengths, most_volume, midway=lambda sample: None):
    sample = register(client, 1200 + 10 * stock)
    for at in range(stock):
        draws = [{"tube": 1, "volume_ul": 10}]
        call("POST", f"{sample}/steps", {"kind": "dilution", "draws": draws, "diluent_ul": 60 + at})
    for strength in [1] + [strengths() for _ in range(99)]:
        assert add_test(sample, random.randint(1, most_volume), strength)[0] == 201
    assert add_test(sample, 1, 1)[1]["code"] == "too_many_tests"

    short = call("GET", f"{sample}/plan")
    asked = call("POST", f"{sample}/requests")["volume_ul"]
    assert asked == short["shortfall_ul"] > 0
    move(sample, add_client())
    assert call("POST", f"{sample}/requests")["volume_ul"] == asked
    for step in short["steps"][:1]:
        call("POST", f"{sample}/steps", step)
    midway(sample)
    call("PUT", "/limits", call("GET", "/limits"))
    call("POST", f"{sample}/entries/1/correct", {"reason": "Mistyped", "volume_ul": 1201 + 10 * stock})
    call("POST", f"{sample}/bottles", {"volume_ul": call("GET", "/requests?status=open")["items"][0]["volume_ul"]})
    assert call("GET", "/requests?status=open")["items"] == []

    plan = call("GET", f"{sample}/plan")
    assert plan["shortfall_ul"] == 0
    assert {test["outlook"] for test in plan["tests"]} <= {"planned", "beyond_limits"}
    return sample, plan
