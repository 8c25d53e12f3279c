# Notes

## Rules that must always hold
1. Every microliter is accounted for: what was received, plus diluent, equals what remains, plus
   what was spilled or used in tests. No tube holds less than nothing.
2. A tube's strength is the exact fraction that its dilutions give, and a test is done only while a
   run gave it exactly its strength, and at least its volume.
3. A plan never draws or adds less than a pipette can measure, overfills a tube, or counts on the
   residue at the bottom of one.
4. Nobody draws on the retest reserve until a supervisor releases it. A void or a correction leaves
   no more of it missing, unless it's of a bottle or a spill.
5. A client is asked for more only while the plan falls short. The bottle is enough for every test
   that it was asked for, whenever it arrives, even if the lab follows its plan meanwhile, in any
   order that works.
6. A client sees only their own samples and requests, learns nothing of another's, and changes
   nothing. They may learn from their id how many accounts came before, and their list of requests
   may take half a millisecond longer beside 5,000 of another's.
7. Nobody but the admin can come by a token that records work in another person's name. If an
   earlier version handed out an account's token, this holds once the admin has replaced it.
8. Changing `ADMIN_TOKEN` ends every earlier way to sign in as the admin.
9. A sample is always just what its entries give, each with its latest figures.
10. Nothing recorded is ever altered or lost. Every figure stays visible, with who entered it and
    when. This is about entries: no route shows who added a test, or the lab's earlier limits.
11. A move changes no volume, strength, test or plan.
12. Every client that a sample has had stays on record, with who moved it, when and why.
13. A lab that records a plan's own steps, in any order that works, loses no planned test.
14. No client is asked for more while the reserve is whole and each pending test has a tube of its
    own that can serve it. Where that comes about partway through a printed plan, this rule outranks
    rule 13.

## Other rules

### At the bench
- The reserve is held in the oldest undiluted tubes, above their residue, in parts that a pipette
  can measure. After a spill it moves on to undiluted portions, and then to a new bottle.
- A step may pool tubes, but only of one strength. All of a sample's bottles count as one product.
- A pipette can be used repeatedly, so a draw has no upper limit. Diluent is unlimited.
- A test that needs less than a pipette measures is given the smallest draw. All that's drawn for a
  test counts as used.
- New limits apply at once to every sample and open request, and to the residue of tubes that exist.

### Plans
- When there isn't enough for all the tests, those that were added first come first, and any other
  that fits on what they leave is planned too. A supervisor changes the order by canceling a test,
  and adding it again.
- A plan spares the undiluted product first, then tubes, and then diluent. It draws on undiluted
  tubes oldest first, and on dilutions of one strength emptiest first.
- Under the starting limits, a lone test on a new bottle, at a strength of up to four decimal places,
  takes less than twice the product of the best way through one or two new tubes.
- A test that can't be made after the plan's steps, as when they use the last of the 500 tubes, is
  `beyond_limits` from the start.
- A plan is under way once a step is recorded, or a bottle that makes up its shortfall. One that
  leaves no test waiting is also under way after a cancel, and after a void or a correction if it
  still leaves none waiting. The rest of it then stands while it works, even ahead of earlier tests,
  and other tests are planned, and asked for, on what it leaves. Other work only renumbers its new
  tubes, and drops a dilution that no pending test needs any more. It gives way in three cases:
  - When a test is added, it gives way to a plan that runs the same tests and more, and needs no
    larger a bottle.
  - At a cancel, or a void or a correction while no test waits, it also gives way to a cheaper plan
    that runs the same tests, and needs no larger a bottle.
  - At any time, it gives way if it leaves a test out, though each pending test has a tube of its
    own, or one that could give as much as they all need.

### Requests
- A sample has at most one open request. It closes as fulfilled if a new bottle ended the shortfall,
  and otherwise as withdrawn, even if a corrected bottle did.
- A request is only listed for the client. No mail is sent.

### Voids, corrections and moves
- An entry can be put right however old it is, and a correction brings back a void one. But a void
  or a correction can't be put right, entry 1 can't be voided, and a cancel can't be corrected.
- A correction has all the figures of its entry's kind, and no others. That's checked once the entry
  is known to exist and to be correctable. A run may be corrected to a test that was added after it.
- A corrected step has to fit today's pipette and tubes, so a void can't be undone while its figures
  don't fit the limits. No other entry is judged against the limits again. No residue is checked, so
  a correction may draw a tube dry.
- A void or a correction is refused if some entry would then overdraw a tube, use a tube or a test
  that doesn't exist, pool different strengths into a tube, make too fine a strength, release more
  than is left or end a test twice, or if over 100 tests would be pending.
- A correction that fills a tube is listed with `filled_ul`, and with no `new_tube`.
- Nothing is renumbered. A void entry's tube isn't listed and can't be used, but counts toward the
  quotas. A void run isn't `spoiled`.
- A moved sample is listed for its new client alone, in its place by `registered_at`.

### Accounts and quotas
- Adding a member of staff gives a supervisor no right to their token, not even the first.
- A request for a token gets 401 if the caller's own has ended while it was open. No other request
  is checked a second time.
- No new name, product, note or reason may be blank.
- A sample can have 500 portions and dilutions, 100 bottles, and 1,000 tests, of which 100 may be
  pending. Past the quota of bottles, one is still accepted if it has all that an open request asks
  for.
- A test, a reserve or a tube is at most a liter, and a bottle 1,000 liters.
- A strength's numerator and denominator are at most 10^18. A finer dilution is refused, not rounded.
