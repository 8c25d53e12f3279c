# Reviews

## 2027-01-08, at 4ad8f1d

Tried on the running server: odd text, numbers and fractions; strangers, clients, retries, 16 callers
at once and a restart; and samples at the quotas. Some 10,000 random samples, under four sets of
limits, had their plans followed in and out of order. Of those, 1,800 also had spills, voids,
corrections and moves. No planned step was refused, no move changed a plan, and nothing got a 500.
An upgrade wasn't tried. Both bugs are in planning, and each sample below has a reserve of 1,000 µL.

### Bug 1. Making two planned tubes of one strength in the other order turns enough into too little
With the starting limits, register 10,905 µL. Add tests of 100 at 3/100, 10,000 at 1/2, 2,000 at 1/4,
1,000 at 1/3 and 5,000 at 3/4. All five are `planned`. The plan begins with three dilutions from
tube 1: 4,305 + 1,435 of diluent, 5,000 + 5,000, and 400 + 400. Record the first and then the third,
without `new_tube`.

- **Right:** all five stay `planned`, with no shortfall. The rest of the plan still works, so it stands
  (NOTES.md). Recorded with tubes 3 and 4 swapped, it ran all five tests and left the reserve whole.
- **Seen:** test 5 is `crowded_out`, the shortfall is 276, and a request for 276 is accepted. Following
  the new plan spends the sample, and leaves test 5 `short` until the client sends more.

A bottle that was asked for can fall short in the same way, against rule 5. Register 2,100, with tests
of 12,000 at 1/25, 10,000 at 1/20 and 200 at 1/5, and ask the client, which gives 344. Record the plan's
first step (534 from tube 1 + 2,136) and its third (420 from tube 2 + 1,680), and then a bottle of 344.
The request should be fulfilled, as the rest of the plan then leaves enough for test 2. Instead test 3
is `crowded_out`, and the request stays open for 215 more.

The shortfall grew in 54 of 1,962 random samples whose tubes of one strength were made last first.
Their tests took up to 25,000 µL.

### Bug 2. The bottle that was asked for isn't enough, after the plan's own steps in their order
Set the limits to a least draw of 100, tubes of 2,000 and no residues. Register 1,570. Add tests of 100
at 1/4, 500 at 2/3, 10,000 at 1/5000, 2,000 at 1/100, 10,000 at 7/200 and 1,000 at 1/50. Get the plan
once, and ask the client, which gives 182. Post the plan's first four steps just as they're given: 402
from tube 1 + 201, 102 from tube 2 + 170, 172 from tube 3 + 258, and 427 from tube 4 + 793. Then record
a bottle of 182.

- **Right:** every test is `planned`, and the request is fulfilled. What's asked for is enough "even if
  the lab follows its plan meanwhile" (rule 5).
- **Seen:** the request grows to 250. After the bottle, test 6 is `crowded_out` and the request is open
  for 150 more. `GET plan` would have shown other steps after the second, but the old ones were accepted
  with their `new_tube` and `strength`, so the analyst had no warning.

It's rare: 1 of 900 random samples under those limits, and none of 5,200 under the starting ones.

### Gaps, for the owner to decide
- **A client may be asked for more when two plain draws would do.** Register 1,695, draw portions of 245
  and 250, and add tests of 200 and 195 at strength 1. Each portion has just what one test needs. The
  plan splits test 1 between them, calls test 2 `crowded_out` and asks for 210. README.md only warns
  that the search may use a little more product than the best plan.
- **After a move, nobody is asked.** The open request is withdrawn, the plan still falls short, and
  the reply doesn't say so. This is the open question in NOTES.md.
- **A correction may draw a tube dry.** A run was corrected to take all 1,000 µL of a tube, including its
  residue, and its test stayed done.
- **No route shows who added a test, or when,** nor any earlier limits. Rule 10 could be read to cover them.
- **The limits can't be changed beside many large requests.** With 35 open, on samples of 100 tests,
  `PUT /limits` got 503 after 30 s and changed nothing. With 30 it took 23 s.
- **Showing the largest corrected sample took 7.8 s,** where README.md says about five.
