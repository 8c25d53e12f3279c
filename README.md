# Enough Sample for Every Test

An HTTP service on Postgres that tracks a testing lab's liquid samples through portions and dilutions, and plans how to cover every test while keeping some for a retest.

Analysts record what they draw, dilute and spill. The service derives what's left in every tube, plans shared dilutions within the lab's measuring limits, shows which tests can still be run, and works out how much more to ask a client for. Volumes are whole microliters. Strengths are exact fractions of the product as it arrived, such as `"1/250"`.

## Running it

`stet build` writes the server to tmp/main. It needs Postgres 14 or later, and makes its own tables.

    export ADMIN_TOKEN=$(openssl rand -hex 16)
    kit/bin/with-database tmp/main &

That serves http://127.0.0.1:8080 on a development database. In production, run the program by itself with `DATABASE_URL` set, and `HOST`, `PORT` and `HOSTS` (the names that it answers to) as needed. `ADMIN_TOKEN` signs in as the first supervisor.

    lab() { path=$1; shift; curl -s "127.0.0.1:8080$path" -H "Authorization: Bearer $ADMIN_TOKEN" "$@"; echo; }
    lab /accounts --json '{"name": "Acme Pharma", "role": "client"}'
    id=$(lab /samples --json '{"client_id": 2, "product": "Cough syrup", "volume_ul": 1500, "reserve_ul": 1000}' | sed 's/{"id":\([0-9]*\).*/\1/')
    lab /samples/$id/tests --json '{"name": "Assay", "volume_ul": 500, "strength": "1/10"}'
    lab /samples/$id/tests --json '{"name": "Impurities", "volume_ul": 450, "strength": "1/50"}'
    lab /samples/$id/tests --json '{"name": "pH", "volume_ul": 400, "strength": "1"}'
    lab /samples/$id/plan

The plan makes the 1/50 from the 1/10, so two tests cost 65 µL of the bottle. The third doesn't fit beside the reserve:

    {"tests":[{"test":1,"outlook":"planned"},{"test":2,"outlook":"planned"},{"test":3,"outlook":"short"}],
     "shortfall_ul":365,
     "steps":[
      {"kind":"dilution","draws":[{"tube":1,"volume_ul":65}],"diluent_ul":585,"new_tube":2,"strength":"1/10"},
      {"kind":"dilution","draws":[{"tube":2,"volume_ul":100}],"diluent_ul":400,"new_tube":3,"strength":"1/50"},
      {"kind":"run","draws":[{"tube":2,"volume_ul":500}],"test":1},
      {"kind":"run","draws":[{"tube":3,"volume_ul":450}],"test":2}]}

Record each step as it's done, and ask the client for the rest:

    lab /samples/$id/steps --json '{"kind": "dilution", "draws": [{"tube": 1, "volume_ul": 65}], "diluent_ul": 585}'
    lab /samples/$id/requests -X POST
    lab /samples/$id

## Routes

A supervisor can do all that an analyst can. Tubes, tests and entries are numbered from 1 within their sample, and tube 1 is the client's bottle. A sample's or a request's id is a random number of up to 15 digits, so that it tells a client nothing about the others, and their lists come oldest first. `?` marks an optional field.

| Route | Who | Body, or what it shows |
|-|-|-|
| `GET /samples` | anyone signed in | Samples. A client sees their own |
| `GET /requests?status=` | anyone signed in | Requests for material, which are `open`, `fulfilled` or `withdrawn`. A client sees their own |
| `POST /samples` | analyst | `client_id`, `product`, `volume_ul`, `reserve_ul` |
| `GET /samples/:id` | analyst | Each tube's volume, strength, reserved and free parts; the tests; the balance |
| `GET /samples/:id/entries` | analyst | All that was recorded, by whom and when |
| `GET /samples/:id/plan` | analyst | Each pending test's outlook, the shortfall and the steps |
| `POST /samples/:id/tests` | analyst | `name`, `volume_ul`, `strength` |
| `POST /samples/:id/steps` | analyst | `kind` and `draws`. A `portion` also takes `new_tube?`; a `dilution`, `diluent_ul`, `new_tube?` and `strength?`; a `run`, `test` |
| `POST /samples/:id/spills` | analyst | `tube`, `volume_ul`, `note?` |
| `POST /samples/:id/bottles` | analyst | `volume_ul`, `note?`, for more material from the client |
| `GET /limits`, `GET /accounts` | analyst | The lab's limits, and the accounts |
| `POST /samples/:id/releases` | supervisor | `volume_ul` of the reserve, `reason` |
| `POST /samples/:id/tests/:test/cancel` | supervisor | `reason` |
| `POST /samples/:id/requests` | supervisor | No body. Asks the client for the shortfall |
| `PUT /limits` | supervisor | `min_draw_ul` (10 at first), `tube_capacity_ul` (10,000), `tube_residue_ul` (50), `bottle_residue_ul` (200) |
| `POST /accounts` | supervisor | `name`, and `role`: `client`, `analyst` or `supervisor` |
| `POST /accounts/:id/token` | supervisor | No body. Returns the account's bearer token, and ends its last one |

A test's outlook is `planned`; `crowded_out`, if there's enough for it but not beside the planned ones; `short`, if there isn't enough for it alone; or `beyond_limits`, if no exact way to make it was found, so that more material wouldn't help.

Lists come in pages: pass a reply's `next` as `?after=`. Send an `idempotency-key` header to make a retry safe. What the lab's rules refuse gets a 409 with an `error` and a `code`, such as `reserved` or `too_small`. `GET /healthz` is for readiness checks.

## How far it's checked

**Proved,** of the rules in src/bench.stet, which each recorded or planned step goes through:
- Volumes balance. A sample's total changes only by a bottle received, diluent added, a spill, or what a test draws. In a step, each tube loses just what was drawn from it. A refused step changes nothing.
- A new tube holds exactly what was drawn plus its diluent, at exactly the strength that gives, and isn't overfull.
- A run is of a pending test, and draws at least its volume at exactly its strength.
- No step draws or adds less than the pipette measures, or draws a tube down into its residue.
- No step takes the undiluted product that a pipette can reach below the reserve, or lower still after a spill. Nothing but a release changes the size of the reserve.

**Checked on every call:** a plan is rehearsed under those rules before it's shown, and runs each test that it calls planned. (That this check can't be skipped is proved.) A shortfall is tried out with a bottle of that size. The database refuses an overdrawn tube, a tube that doesn't match what went into it, and edits to the history.

**Only tested:** that fair steps are accepted; saving and loading; who may do what, including that only a supervisor releases the reserve; callers who race or retry; that a request follows the shortfall; and that the planner finds a plan, and a frugal one. Its search isn't exhaustive, so it may use a little more product than the best plan would. Plans are also followed by an independent model, under generated limits. At the quotas in NOTES.md, the slowest request that was tried took about a second.
