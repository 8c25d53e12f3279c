# Notes

## Rules that must always hold
1. Every microliter is accounted for: what was received, plus diluent, equals what remains, plus
   what was spilled or used in tests. No tube holds less than nothing.
2. A tube's strength is the exact fraction that its dilutions give, and a test is done only while a
   run gave it exactly its strength, and at least its volume.
3. A plan never draws or adds less than a pipette can measure, overfills a tube, or counts on the
   residue at the bottom of one.
4. Nobody draws on the retest reserve until a supervisor releases it. A void or a correction leaves
   no more of it missing, unless it's of a bottle or a spill.
5. A client is asked for more only while the plan falls short, and what's asked for is enough,
   even if the lab follows its plan meanwhile.
6. A client sees only their own samples and requests, learns nothing of another's, and changes
   nothing.
7. Nobody but the admin can come by a token that records work in another person's name.
8. Changing `ADMIN_TOKEN` ends every earlier way to sign in as the admin.
9. A sample is always just what its entries give, each with its latest figures.
10. Nothing recorded is ever altered or lost. Every figure stays visible, with who entered it and
    when. This is about entries: no route shows who added a test, or the lab's earlier limits.
11. A move changes no volume, strength, test or plan.
12. Every client that a sample has had stays on record, with who moved it, when and why.
13. A lab that records a plan's own steps, in any order that works, loses no planned test,
    unless it goes on with a printed plan that rule 15 has replaced.
14. The bottle that was asked for is then enough for every test that it was asked for, whenever it
    arrives.
15. No client is asked for more while the reserve is whole and each pending test has a tube of its
    own that can serve it. This outranks rule 13: when that comes about partway through a plan, the
    plan changes to use those tubes, and the request is withdrawn.

## Other rules
- The reserve is a volume of undiluted product, which is stated when the sample is registered.
- The reserve is held in the oldest undiluted tubes, above their residue, in parts that a pipette
  can measure. After a spill it moves on to undiluted portions, and then to a new bottle.
- A spill may take the reserve. The plan then falls short, even if no test is pending.
- The plan's limits bind what analysts record. A draw that's too small to measure, or that reaches
  into the residue or the reserve, is refused. Only a spill is exempt.
- A supervisor can void or correct an entry, however old, by adding one that names it. The latest
  counts, at the old entry's place in the order, and a correction brings back a void entry.
- A void, a correction or a move can't be put right. Entry 1 can't be voided, nor a cancel corrected.
- A run may be corrected to a test that was added after it.
- A correction has all the figures of its entry's kind, and no others. That's checked once the entry
  is known to exist and to be correctable.
- A correction that fills a tube is listed with `filled_ul`, and with no `new_tube`.
- Nothing is renumbered. A void entry's tube isn't listed and can't be used, but counts toward the
  quotas.
- A run is spoiled while a draw lacks its test's strength, or they total less than its volume. It
  counts as spilled and ends no test. Only a correction can spoil a run, and a void one isn't spoiled.
- A corrected step has to fit today's pipette and tubes. No other entry is judged against the limits
  again, and no residue is checked.
- A void or a correction is refused if some entry would then overdraw a tube, use a tube or a test
  that doesn't exist, pool different strengths into a tube, make too fine a strength, release more
  than is left or end a test twice, or if over 100 tests would be pending.
- A supervisor can move a sample to another client, any number of times, by an entry that names both
  clients. It's listed for the new one alone, in its place by `registered_at`.
- A step may pool tubes, but only of one strength. All of a sample's bottles count as one product.
- A pipette can be used repeatedly, so a draw has no upper limit. Diluent is unlimited.
- A test that needs less than a pipette measures is given the smallest draw. All that's drawn for a
  test counts as used.
- New limits apply at once to every sample, including to the residue of tubes that exist.
- Open requests follow new limits at once, in the same transaction.
- When there isn't enough for all the tests, those that were added first come first. A supervisor
  changes that by canceling a test, and adding it again.
- The search may miss an awkward fraction. Its test is then `beyond_limits`, and nothing is asked for
  it. An analyst can still make and record it.
- A lone test that one new tube from the bottle can serve is never `beyond_limits`.
- Under the starting limits, a lone test on a new bottle, at a strength of up to four decimal places,
  takes less than twice the product of the best way through one or two new tubes.
- A plan spares the undiluted product first, then tubes, and then diluent. It may make one strength
  from several stronger stocks.
- Undiluted tubes are drawn on oldest first, and dilutions of one strength emptiest first.
- A plan is under way once a step is recorded, or a bottle that makes up its shortfall. The rest of it
  then stands while it still works, and keeps its place ahead of earlier tests.
- When a test is added, another plan replaces it only if that runs the same tests and more. At a
  cancel, or a void or a correction while no test waits, a cheaper one will do too. Neither may need
  a larger bottle. Otherwise it only gives way if it leaves a test out, though each pending test has
  a tube of its own, or one that could give as much as they all need.
- A plan that leaves no test waiting stands in the same way when a test is canceled, and after a void
  or a correction if it still leaves none waiting.
- A bottle or other work in between only changes the numbers of the plan's new tubes, and a dilution
  that no pending test needs any more is dropped.
- A test that fits on what the planned ones leave is planned too.
- Other tests are planned, and asked for, on what the work under way leaves.
- The shortfall is the size of one new bottle, including its residue. It leaves out tests that are
  beyond the limits.
- The lab doesn't wait for a bottle, so the shortfall allows for the plan's steps being done first.
  A test that can't be made after them, as when they use the last of the 500 tubes, is
  `beyond_limits` from the start.
- A sample has at most one open request. Its volume follows the shortfall, and it closes when there
  is none: as fulfilled if a bottle did that, and otherwise as withdrawn, even if a bottle was
  corrected. A move withdraws it too, whatever the shortfall. It never reopens.
- A request goes to the sample's client at the time, and stays in that client's list alone.
- A move doesn't ask the new client, since asking is a supervisor's own act.
- A rare request may be over by a few dozen microliters.
- A request is only listed for the client. No mail is sent.
- Samples and requests have random ids, and accounts are numbered in order. It doesn't break rule 6
  that a client's id says how many accounts came before, or that their list of requests takes up to
  half a millisecond longer beside 5,000 of another's.
- Adding a member of staff gives a supervisor no right to their token, not even the first.
- A request for a token gets 401 if the caller's own has ended while it was open. Any other request
  that was already signed in may finish.
- A token that an earlier version handed out still works, unless it's for account 1. So rule 7 only
  covers such an account once the admin has replaced its token.
- No new name, product, note or reason may be blank. An account that already has a blank name is
  still listed, and can still sign in.
- Quotas for a sample: 500 portions and dilutions, 100 bottles, and 1,000 tests, of which 100 may be
  pending. A test, a reserve or a tube is at most a liter, and a bottle 1,000 liters.
- Past the quota of bottles, one is still accepted if it has all that an open request asks for.
- A strength's numerator and denominator are at most 10^18. A finer dilution is refused, not rounded.
