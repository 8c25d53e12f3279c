# Reviews

Bugs 1 to 3 have since been fixed, and so have the gaps about two plain draws and two stocks.

## 2027-01-08, at 4ad8f1d

Tried on the running server: odd text, numbers and fractions; strangers, clients, retries, 16 callers
at once and a restart; and samples at the quotas. Some 10,000 random samples, under four sets of
limits, had their plans followed in and out of order. Of those, 1,800 also had spills, voids,
corrections and moves. No planned step was refused, no move changed a plan, and nothing got a 500.
An upgrade wasn't tried. Both bugs are in planning, and each sample below has a reserve of 1,000 µL.

### Bug 1. Making two planned tubes of one strength in the other order turns enough into too little
With the starting limits, register 10,905 µL. Add tests of 100 at 3/100, 10,000 at 1/2, 2,000 at 1/4,
1,000 at 1/3 and 5,000 at 3/4. All five are `planned`. The plan begins with three dilutions from
tube 1: 4,305 + 1,435 of diluent, 5,000 + 5,000, and 400 + 400. Record the first and then the third,
without `new_tube`.

- **Right:** all five stay `planned`, with no shortfall. The rest of the plan still works, so it stands
  (NOTES.md). Recorded with tubes 3 and 4 swapped, it ran all five tests and left the reserve whole.
- **Seen:** test 5 is `crowded_out`, the shortfall is 276, and a request for 276 is accepted. Following
  the new plan spends the sample, and leaves test 5 `short` until the client sends more.

A bottle that was asked for can fall short in the same way, against rule 5. Register 2,100, with tests
of 12,000 at 1/25, 10,000 at 1/20 and 200 at 1/5, and ask the client, which gives 344. Record the plan's
first step (534 from tube 1 + 2,136) and its third (420 from tube 2 + 1,680), and then a bottle of 344.
The request should be fulfilled, as the rest of the plan then leaves enough for test 2. Instead test 3
is `crowded_out`, and the request stays open for 215 more.

The shortfall grew in 54 of 1,962 random samples whose tubes of one strength were made last first.
Their tests took up to 25,000 µL.

### Bug 2. The bottle that was asked for isn't enough, after the plan's own steps in their order
Set the limits to a least draw of 100, tubes of 2,000 and no residues. Register 1,570. Add tests of 100
at 1/4, 500 at 2/3, 10,000 at 1/5000, 2,000 at 1/100, 10,000 at 7/200 and 1,000 at 1/50. Get the plan
once, and ask the client, which gives 182. Post the plan's first four steps just as they're given: 402
from tube 1 + 201, 102 from tube 2 + 170, 172 from tube 3 + 258, and 427 from tube 4 + 793. Then record
a bottle of 182.

- **Right:** every test is `planned`, and the request is fulfilled. What's asked for is enough "even if
  the lab follows its plan meanwhile" (rule 5).
- **Seen:** the request grows to 250. After the bottle, test 6 is `crowded_out` and the request is open
  for 150 more. `GET plan` would have shown other steps after the second, but the old ones were accepted
  with their `new_tube` and `strength`, so the analyst had no warning.

It's rare: 1 of 900 random samples under those limits, and none of 5,200 under the starting ones.

### Gaps, for the owner to decide
- **A client may be asked for more when two plain draws would do.** Register 1,695, draw portions of 245
  and 250, and add tests of 200 and 195 at strength 1. Each portion has just what one test needs. The
  plan splits test 1 between them, calls test 2 `crowded_out` and asks for 210. README.md only warns
  that the search may use a little more product than the best plan.
- **After a move, nobody is asked.** The open request is withdrawn, the plan still falls short, and
  the reply doesn't say so. This is the open question in NOTES.md.
- **A correction may draw a tube dry.** A run was corrected to take all 1,000 µL of a tube, including its
  residue, and its test stayed done.
- **No route shows who added a test, or when,** nor any earlier limits. Rule 10 could be read to cover them.
- **The limits can't be changed beside many large requests.** With 35 open, on samples of 100 tests,
  `PUT /limits` got 503 after 30 s and changed nothing. With 30 it took 23 s.
- **Showing the largest corrected sample took 7.8 s,** where README.md says about five.

## 2027-01-08, at 2727dd8

A second look, at what the review above didn't try. Its two bugs weren't tried again. These showed no bug:
- **Upgrades.** One database went through the builds of cad30fa, 3817f4c, 2a44a51 and this commit, with
  random work under each. No upgrade changed an entry or a request, and old retry keys still held.
- **Two copies of the server,** with one retry key sent to both at once, and one copy killed while busy.
  Nothing was lost or counted twice.
- **A database of 16,000 samples,** with one of 500 tubes and 998 runs, new limits beside 500 open requests
  and other work, and a sample that was moved between two pages of a list.
- **Plans.** 4,000 samples had only dilutions to draw on, and 12,000 were set up to compare the plan across
  one release, bottle, cancel, new test, void or correction. In 1,500 more, extreme limits changed during
  the work. Those got no 500, no planned step was refused, and a bottle of the shortfall was always enough.

Comparing plans with known two-tube recipes found one bug. Each sample below has the starting limits and
a reserve of 1,000 µL, unless it says otherwise.

### Bug 3. A strength such as 66.67% takes 28 times the product that it needs, or is called `short`
Register 10,000 µL. Add tests of 100 at 6667/10000 and 3,000 at 1.

- **Right:** both are `planned`, with no shortfall. Dilute 236 from tube 1 with 84, and 226 from tube 2
  with 24. The server accepts those and both runs, and 5,564 µL is still free. A plan "spares the undiluted
  product first, then tubes" (NOTES.md), and README.md allows only "a little more" than the best plan.
- **Seen:** the plan dilutes 6,667 with 3,333, to use 100 of it. Test 2 is `crowded_out`, and the shortfall
  is 1,067. Following the plan spends two thirds of the bottle, and leaves test 2 `short`.

With a bottle of 3,000 and the first test alone, that test is `short`, and a request for 5,067 µL is
accepted. The same two dilutions run it, with 1,564 µL to spare.

It's common with three digits too. With a bottle of 1,400, a test of 100 at 333/1000 is `short`, which
means that "there isn't enough for it alone". Add a test of 100 at 9/25, and both are `planned`. For one
test of 100 at n/1000, the plan took 2 to 4.8 times the product of a two-tube recipe for 365 of the 999
values of n. Each was `short` on a bottle from which the server then accepted that recipe. No whole
percentage took twice as much.

### Gaps, for the owner to decide
- **A slip can close a request for good.** Register 1,500 with a test of 400 at 1, and ask for 300. Set
  `bottle_residue_ul` to 20 by mistake, and then back to 200. The request stays withdrawn, though the plan
  falls short again, and neither reply says so. Likewise, a bottle that's recorded by mistake and then
  voided leaves the client's request `fulfilled`. NOTES.md does say that a request never reopens.
- **A mistyped reserve can't be raised.** If 100 is registered for 1,000, entry 1 can't be voided, and a
  correction doesn't take `reserve_ul`. So the other 900 µL can be drawn without a release.
- **A mistaken void may not be undone.** Dilute 10 with 990, raise the least draw to 20, and void that
  entry. Bringing it back with its own figures gets `too_small`, unless the whole lab's limits are changed.
- **A test can be `short` when two stocks together would do.** Register 1,350, dilute 100 from tube 1 with
  900 and 50 with 950, and add a test of 14,100 at 1/100. The shortfall is 210. Yet the test can be run on
  950 of each stock, with 8,550 and 3,800 of diluent.
- **Work on different samples can conflict, and get 503.** That happened twice in well over 100,000 writes,
  once with only four callers. README.md doesn't tell callers to expect it, and to retry.
