# Enough Sample for Every Test

A testing lab gets one small bottle of a client's product, and has to run many tests on it while keeping some for a retest. This HTTP service, which keeps its data in Postgres, helps the bottle go far enough.

Analysts record what they draw, dilute and spill, and the service works out what's left in every tube. It plans dilutions that the tests can share, within what the lab's pipettes and tubes can measure. Supervisors see which tests can still be run, and a client is asked for more only when the plan falls short.

Volumes are whole microliters. A strength is an exact fraction of the product as it arrived, such as `"1/250"`. The reserve is the volume of undiluted product that's kept for the retest.

## Try it

You need `stet`, Postgres 14 or later, `openssl`, and curl 7.82 or later. Paste this into a shell at the top of the project. It builds the server, starts it on a development database, and waits until it answers. If it never does, tmp/server.log says why.

```sh
stet build
export ADMIN_TOKEN=$(openssl rand -hex 16)
kit/bin/with-database tmp/main > tmp/server.log 2>&1 &
server=$!
curl -fs --retry 60 --retry-delay 1 --retry-all-errors -o /dev/null 127.0.0.1:8080/healthz
```

Next, add a client, register their bottle of 1,500 µL with a reserve of 1,000, add three tests, and get the plan.

```sh
lab() { route=$1; shift; curl -s "127.0.0.1:8080$route" -H "Authorization: Bearer $ADMIN_TOKEN" "$@"; echo; }
new_id() { sed 's/{"id":\([0-9]*\).*/\1/'; }
client=$(lab /accounts --json '{"name": "Acme Pharma", "role": "client"}' | new_id)
id=$(lab /samples --json '{"client_id": '$client', "product": "Cough syrup", "volume_ul": 1500, "reserve_ul": 1000}' | new_id)
lab /samples/$id/tests --json '{"name": "Assay", "volume_ul": 500, "strength": "1/10"}'
lab /samples/$id/tests --json '{"name": "Impurities", "volume_ul": 450, "strength": "1/50"}'
lab /samples/$id/tests --json '{"name": "pH", "volume_ul": 400, "strength": "1"}'
lab /samples/$id/plan
```

The last reply is the plan, shown here with line breaks added. It makes the 1/50 from the 1/10, so two tests cost 65 µL of the bottle. The third doesn't fit beside the reserve, and would take a second bottle of 365 µL.

```json
{"tests":[{"test":1,"outlook":"planned"},{"test":2,"outlook":"planned"},{"test":3,"outlook":"short"}],
 "shortfall_ul":365,
 "steps":[
  {"kind":"dilution","draws":[{"tube":1,"volume_ul":65}],"diluent_ul":585,"new_tube":2,"strength":"1/10"},
  {"kind":"dilution","draws":[{"tube":2,"volume_ul":100}],"diluent_ul":400,"new_tube":3,"strength":"1/50"},
  {"kind":"run","draws":[{"tube":2,"volume_ul":500}],"test":1},
  {"kind":"run","draws":[{"tube":3,"volume_ul":450}],"test":2}]}
```

Each step is recorded as it's done. This records the first, asks the client for the shortfall, shows what's now in each tube, and stops the server.

```sh
lab /samples/$id/steps --json '{"kind": "dilution", "draws": [{"tube": 1, "volume_ul": 65}], "diluent_ul": 585}'
lab /samples/$id/requests -X POST
lab /samples/$id
kill $server
```

## Using it

### Following a plan

The plan gives each pending test an outlook.
- A test is `planned` if the plan's steps run it.
- It's `crowded_out` if there's enough for it, but not beside the planned ones.
- It's `short` if there isn't enough for it alone.
- It's `beyond_limits` if no exact way to make it was found within the limits and the quota of tubes. More material wouldn't help, but an analyst who finds a way can still record it.

The shortfall is the size of the one new bottle that would cover the reserve and the tests that wait, including that bottle's residue. The lab needn't wait for it, since the outlooks and the shortfall allow for the plan's steps being done while it's on its way.

A printed plan stays good while its steps are recorded, in any order that the bench accepts, and whenever the bottle that it asked for comes. If that bottle or another order gives the tubes other numbers, a dilution as printed gets `wrong_tube`. Leave out its `new_tube`, and draw on the tubes by the numbers that they really got.

**Print the plan again when each pending test comes to have a tube of its own.** That can happen partway through a plan that left a test waiting. The plan then changes to use those tubes, and any open request is withdrawn, so going on with the old printout can leave a test short. Print it again after any other change too, such as a spill, a smaller bottle, or a new or canceled test.

The limits bind analysts as well as plans. A step is refused if it draws less than a pipette measures, or reaches into a tube's residue or the reserve. Only a spill may do that, and a spilled reserve is a shortfall even if no test is pending.

### Asking for more

A supervisor asks the client for the shortfall. The request's volume then follows the shortfall, and it closes when there is none. It never reopens, even if it was a mistyped limit or bottle that closed it, so a supervisor has to ask again once the slip is put right.

### Putting a mistake right

A void or a correction is a new entry that `corrects` an old one, which stays listed as it was. The sample is worked out again with the latest figures in the old entry's place, and the reply gives the `entry` and the `reopened_tests`. A run that then lacks its test's strength or volume is `spoiled`: it counts as spilled, and doesn't end the test. The refusals, in order, are `no_such_entry`, `not_correctable`, `too_small` or `overfull`, `breaks_history`, `reserved` and `too_many_tests`. NOTES.md has their rules.

Take care over the reserve when you register a sample. No correction changes it, so one that was registered too small can't be raised.

### Moving a sample to another client

A move changes the sample's client and nothing else about it. The reply gives its `entry`, which is a `move` with `from_client_id`, `to_client_id` and the reason as its `note`. It can't be voided or corrected, but the sample can be moved again. Requests stay with the client who was asked, and an open one is withdrawn, so ask the new client if the plan still falls short. The refusals are `no_such_client` and `same_client`.

## Routes

A caller signs in with a bearer token. A supervisor can do all that an analyst can. Tubes, tests and entries are numbered from 1 within their sample, and tube 1 is the client's bottle. A sample's or a request's id is a random number of up to 15 digits, so that it tells a client nothing about the others, and their lists come oldest first. `?` marks an optional field.

| Route | Who | Body, or what it shows |
|-|-|-|
| `GET /samples` | anyone signed in | Samples. A client sees their own |
| `GET /requests?status=` | anyone signed in | Requests for material, which are `open`, `fulfilled` or `withdrawn`, with the `client_id` of who was asked. A client sees their own |
| `POST /samples` | analyst | `client_id`, `product`, `volume_ul`, `reserve_ul` |
| `GET /samples/:id` | analyst | Each tube's volume, strength, reserved and free parts; the tests; the balance |
| `GET /samples/:id/entries` | analyst | All that was recorded, by whom and when, and which entries are `corrected_by` another or `spoiled` |
| `GET /samples/:id/plan` | analyst | Each pending test's outlook, the shortfall and the steps |
| `POST /samples/:id/tests` | analyst | `name`, `volume_ul`, `strength` |
| `POST /samples/:id/steps` | analyst | `kind` and `draws`. A `portion` also takes `new_tube?`; a `dilution`, `diluent_ul`, `new_tube?` and `strength?`; a `run`, `test` |
| `POST /samples/:id/spills` | analyst | `tube`, `volume_ul`, `note?` |
| `POST /samples/:id/bottles` | analyst | `volume_ul`, `note?`, for more material from the client |
| `GET /limits`, `GET /accounts` | analyst | The lab's limits, and the accounts |
| `POST /samples/:id/releases` | supervisor | `volume_ul` of the reserve, `reason` |
| `POST /samples/:id/tests/:test/cancel` | supervisor | `reason` |
| `POST /samples/:id/entries/:entry/void` | supervisor | `reason`. The entry never happened |
| `POST /samples/:id/entries/:entry/correct` | supervisor | `reason`, and all the true figures: `volume_ul` for a bottle or a release; `tube` and `volume_ul` for a spill; `draws` for a step, with a dilution's `diluent_ul` or a run's `test` |
| `POST /samples/:id/move` | supervisor | `client_id`, `reason`. Gives the sample to that client |
| `POST /samples/:id/requests` | supervisor | No body. Asks the client for the shortfall |
| `PUT /limits` | supervisor | `min_draw_ul` (10 at first), `tube_capacity_ul` (10,000), `tube_residue_ul` (50), `bottle_residue_ul` (200) |
| `POST /accounts` | supervisor | `name`, and `role`: `client`, `analyst` or `supervisor` |
| `POST /accounts/:id/token` | supervisor | No body. Returns the account's bearer token, and ends its last one. The admin gets one for any account but account 1, which is 409 `admin_account`. Any other supervisor gets a client's or their own, and 403 for other staff. A refused call ends no token |

Lists come in pages, so pass a reply's `next` as `?after=`. What the lab's rules refuse gets a 409 with an `error` and a `code`, such as `reserved` or `too_small`.

Rarely, two calls conflict in the database, even if they're about different samples, and one gets 503. Retry it. Send an `idempotency-key` header with each change, so that a retry is always safe.

## What the search can miss

The search isn't exhaustive, so a plan may take more product than the best one would, or fall short although the lab has enough.
- **Awkward strengths can cost more.** The search tries one tube, the cheapest pair that it finds from the bottle, and a few longer series. Its search for a pair is cut off, and isn't made from a stock, for several tests' joint volume or for a test that needs more than one tube gives. Those can take far more than the best way: 10,000 µL at 6667/10000 takes 13,334.
- **Tubes may not be shared out in the best way.** The search either empties a strength's tubes in turn, or gives each need whole to one tube, largest first. It can miss a way that mixes the two, or packs them better.
- **Several stocks may not be divided in the best way.** Either each strength is made from one source, or each first uses up the stronger stocks that one dilution reaches, among the 20 nearest strengths. The weakest chooses first, and starts with the nearest stock. It can miss another way to divide the stocks, and never pools two strengths.
- **Work under way stands,** even where starting afresh would save product or run one more test.
- **A second bottle may be needed.** Nothing is asked for a test that's `beyond_limits`. It can become possible later, by way of a dilution that was left over, another test's strength, new limits or an upgrade. The client may then be asked for more, and an open request stays open for it after the first bottle.
- **Tubes that are made just alike can be confused.** The server only learns which was which when they're drawn on, and then searches for a way to swap their uses. That search is cut off, so a plan with dozens of them, made out of order, could still be given up.

## What is proved, and what is only tested

It's proved that the rules for each step keep volumes balanced and strengths exact, and keep off the residue and the reserve. Each plan is rehearsed under those rules before it's shown. It's only tested that a plan is frugal, and that it finds a way where there is one.

A proof covers the calls that return. It can't see what a SQL statement does, so saving and loading are only tested, and the database has rules of its own. To run all the checks, run `stet prove --thorough`, and then `stet test --thorough --scripts`.

### What is proved

**These are proved of the bench's rules** (src/bench.stet), which judge each step that's recorded or planned:
- Volumes balance. In a step or a spill, each tube loses just what was taken from it, and keeps its strength. A refused one changes nothing.
- A bottle that's received is one new, undiluted bottle of that volume, and no other tube changes.
- A new tube holds exactly what was drawn plus its diluent, at exactly the strength that gives, in lowest terms, and isn't overfull.
- A run is of a pending test, and draws at least its volume at exactly its strength. A run or a cancel changes no other test, and no other step changes any.
- No step draws or adds less than the pipette measures, or draws a tube down into its residue.
- A step leaves the whole reserve undiluted, where a pipette can reach it. If some is missing already, it leaves all that's there. Only a release shrinks the reserve, and never by more than is left.
- A tube's `free_ul` is 0 or enough to measure, and includes none of its residue or its `reserved_ul`.
- A step is accepted if it keeps to these rules and the quota on tubes, and leaves each tube its `reserved_ul`. For a dilution, that's proved while its new volume times its source's denominator is at most 10^18.

**These are proved of the plan** (src/plan.stet):
- It lists each pending test once. It has a shortfall just when the reserve isn't whole, or a test is `short` or `crowded_out`.
- A test isn't called `short` while one tube of its strength can spare what it needs, above its residue and the whole reserve. All the tests are planned if each has one such tube that could spare their total volume.
- A test in a plan that's under way stays planned, as long as the steps that the server thinks are left still work. Working out which those are, and which plan to keep, is only tested.

Beyond that, it isn't proved that a test which could be run is planned. Finding dilutions, sharing out the tubes and choosing a waiting test's outlook are only tested. So there may be a shortfall although the lab has enough.

**These are proved of a void or a correction that's accepted** (src/replay.stet, src/corrections.stet):
- The sample is worked out again from its entries, with just that one changed. Reading the figures, from the database or from the caller, is only tested.
- Volumes balance. At each entry a tube loses just what was taken from it, and a new one has exactly the volume and the strength that its draws and diluent give. Only releases shrink the reserve.
- A test is done just if a run gave it exactly its strength, and at least its volume. None ends twice, and at most 100 are pending.
- A step's new figures fit today's pipette and tubes. No more of the reserve is missing than before, unless the entry is a bottle or a spill.

**These are proved of a move** (src/moves.stet):
- One that's accepted saves just one entry, which has the supervisor, the new client and the reason, and no figures. It also calls for the sample's open request to be withdrawn.
- It calls nothing that saves a tube, a strength, a test or a plan. That its own SQL finds the old client, sets the new one, withdraws the request and does nothing else is only tested.

**These are proved of every route** (src/main.stet, src/access.stet):
- Each new entry, other than a void or a correction, states just what changed in the sample: the volumes that moved, the reserve that was released and the test that ended. That it has the figures that the caller sent is only tested.
- Of those entries, only a spill can be too small to measure, or take from a residue or the reserve. That a recorded step also goes through the bench's other rules, such as those on strengths and a tube's capacity, is only tested.
- The plan that's shown is the planner's, for that sample and its work under way.
- A request is only ever opened or resized to the plan's shortfall. It's closed only when there's none, or by a move. That each change brings it up to date is only tested.
- Only the admin is given a token for another member of staff, and nobody is given one for account 1. The caller's own token is checked again first, in case it has just ended. That check's query, reading the account's role, saving the token to that account alone and accepting the other calls are only tested.
- Every route but `/healthz` needs a signed-in caller. A route for staff admits only analysts and supervisors, and a route for supervisors admits only them. Which routes those are, and who a token belongs to, are only tested.
- Each of a client's two lists reads the database just once. In src/access.stet, every other way to a table needs a member of staff, apart from signing in.

### What is checked as it runs

**The server checks these on every call.** It's proved that the checks can't be skipped, and one that fails ends the request with 500:
- A plan is rehearsed under the bench's rules, and runs each test that it calls planned.
- A shortfall is tried out. With a bottle of that size, the reserve would be whole, and the plan's steps and then some more would run every test that isn't `beyond_limits`. That later plans keep to that way is only tested.
- Each sample or request that's sent to a client is theirs.

After a void or a correction, the saved sample is also read back, and has to be the one that was worked out.

**The database checks these at each commit,** whoever writes the rows, and by each entry's latest figures:
- No tube is overdrawn. Each has the volume and the exact strength that its draws give, a bottle is undiluted, and each entry has the draws and the tube that its kind calls for.
- A run has its test's volume and strength when it's recorded. A test is ended at most once, by a cancel or by a run that isn't spoiled.
- An entry has one set of figures that counts. A correction has those of its entry's kind, and draws on no tube that was made later. Nothing draws on a void tube.
- Only a release shrinks the reserve, and never by more than is left. A new release, cancel, void, correction or move is in a supervisor's name, and no new entry is in a client's.
- Entries, tubes, draws and tests aren't edited or removed. A strength that a correction changes is kept beside its tube.
- Each change of a sample's client has a move of its own, which names both clients and has a note. Each move is such a change, to a client's account, and isn't voided or corrected.
- A request keeps its client, an open one is to its sample's present client, and a closed one isn't edited.
- Account 1 has no stored token.

The database doesn't check a draw against the pipette, the residue or the reserve. Only the server does.

### What is only tested

- Saving and loading are tested on random histories of two samples, which are compared with the proved rules. Their requests are compared with their plans.
- An independent model in test/model.py is compared with the server on random histories. It checks which voids, corrections and moves are refused, and why. It also checks the reopened tests, spoiled runs, balance and each client's lists, and that no listed figure changes.
- Tests check which role each route asks for, and that a client learns nothing of another's samples or requests from ids, order, pages or refusals. The same scene is run with and without another client's, and the replies have to match. That includes work on a sample that was moved away. How long a reply takes isn't compared.
- Tests check that a new `ADMIN_TOKEN` ends the last one, and that an upgrade keeps every stored token but account 1's, and gives each old request its sample's client.
- Callers race and retry. A request is raced against a release, a cancel, a bottle, a spill, a new test, a correction and new limits, in several hundred task orders in all. A void, a correction and a step also race for one tube, and a move races with another, a request, a step, a spill and a correction.
- A printed plan has to lose no test, and its bottle has to be enough. Random samples under five kinds of limits have their steps recorded in a random order, with the bottle at any point.
- Tests have to be all planned if each has a tube of its own, or if several stocks together can make their strength. No test may wait that could be run on what the plan leaves, and a cancel may neither waste the sample nor leave the other tests short.
- A client has to be asked for hardly more than the plan needs, whether the bottle comes at once or after its steps. Of 2,000 fixed samples under the starting limits, and 2,000 under others, none is over by more than 12 µL. They're over by 214 µL in all, and the 2,028,782 µL that they ask for in all is held too. That isn't a bound on every sample, and a rare request may be over by a few dozen microliters.
- A plan has to be frugal, and a shortfall no larger than the search needs. The search is compared with trying every choice of source, and with an analyst who shares no dilutions. A lone test is compared with every way through one or two tubes under the starting limits, and has to be planned under any limits if one tube can serve it. Plans are also followed by an independent model, under generated limits.

## Running it in production

`stet build` writes the server to tmp/main. Run it with `DATABASE_URL` and `ADMIN_TOKEN` set, and with `HOST`, `PORT` and `HOSTS` (the names that it answers to) as needed. It makes its own tables. `GET /healthz` is for readiness checks.

### The admin's token

`ADMIN_TOKEN` is the only way to sign in as the admin, a supervisor who has account 1. Whoever holds it is trusted with every account, since they can get a token for any other. To end it, restart every copy of the server with a new one.

### Upgrades

Stop every copy of an older version before an upgrade. It won't start on an upgraded database, but one that's still running can't open a request, would show a moved sample's requests to the wrong client, and may count a corrected entry twice.

Earlier versions let any supervisor get anyone's token. An upgrade ends only account 1's, so if another may be in the wrong hands, the admin should replace it.

After an upgrade, the plan that was saved at a sample's last step stands. An older version could show a better one in its place without saving it, so print plans again. An open request keeps its volume until its sample next changes, and `PUT /limits` with the same limits brings them all up to date.

### Speed

At the quotas in NOTES.md, the slowest requests that were tried on one sample were a cancel, a correction and showing the sample, at five to eight seconds. A step, a new test, a bottle or a void took three or four, and the others, including a move, two or three.

`PUT /limits` plans again for every open request, which took about a second for 5,000 small samples, and as long for each of the largest. So new limits time out beside many very large open requests. With more than some 30 of the very largest, the call gets 503, and nothing changes in the limits or in the requests.
