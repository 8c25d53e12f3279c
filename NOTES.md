# Notes

## Open questions
None.

## Rules that must always hold
1. Every microliter is accounted for: what was received, plus diluent, equals what remains, plus
   what was spilled or used in tests. No tube holds less than nothing.
2. A tube's strength is the exact fraction that its dilutions give, and a test is done only while a
   run gave it exactly its strength, and at least its volume.
3. A plan never draws or adds less than a pipette can measure, overfills a tube, or counts on the
   residue at the bottom of one.
4. Nobody draws on the retest reserve until a supervisor releases it. A void or a correction leaves
   no more of it missing, unless it's of a bottle or a spill.
5. A client is asked for more only while the plan falls short, and what's asked for is enough,
   even if the lab follows its plan meanwhile.
6. A client sees only their own samples and requests, learns nothing of another's, and changes
   nothing.
7. Nobody but the admin can come by a token that records work in another person's name.
8. Changing `ADMIN_TOKEN` ends every earlier way to sign in as the admin.
9. A sample is always just what its entries give, each with its latest figures.
10. Nothing recorded is ever altered or lost. Every figure stays visible, with who entered it and
    when.
11. A move changes no volume, strength, test or plan.
12. Every client that a sample has had stays on record, with who moved it, when and why.

## Other rules
- The reserve is a volume of undiluted product, which is stated when the sample is registered.
- The reserve is held in the oldest undiluted tubes, above their residue, in parts that a pipette
  can measure. After a spill it moves on to undiluted portions, and then to a new bottle.
- A spill may take the reserve. The plan then falls short, even if no test is pending.
- The plan's limits bind what analysts record. A draw that's too small to measure, or that reaches
  into the residue or the reserve, is refused. Only a spill is exempt.
- A supervisor can void or correct an entry, however old, by adding one that names it. The latest
  counts, at the old entry's place in the order, and a correction brings back a void entry.
- A void, a correction or a move can't be put right. Entry 1 can't be voided, nor a cancel corrected.
- A run may be corrected to a test that was added after it.
- A correction has all the figures of its entry's kind, and no others. That's checked once the entry
  is known to exist and to be correctable.
- A correction that fills a tube is listed with `filled_ul`, and with no `new_tube`.
- Nothing is renumbered. A void entry's tube isn't listed and can't be used, but counts toward the
  quotas.
- A run is spoiled while a draw lacks its test's strength, or they total less than its volume. It
  counts as spilled and ends no test. Only a correction can spoil a run, and a void one isn't spoiled.
- A corrected step has to fit today's pipette and tubes. No other entry is judged against the limits
  again, and no residue is checked.
- A void or a correction is refused if some entry would then overdraw a tube, use a tube or a test
  that doesn't exist, pool different strengths into a tube, make too fine a strength, release more
  than is left or end a test twice, or if over 100 tests would be pending.
- A supervisor can move a sample to another client, any number of times, by an entry that names both
  clients. It's listed for the new one alone, in its place by `registered_at`.
- A step may pool tubes, but only of one strength. All of a sample's bottles count as one product.
- A pipette can be used repeatedly, so a draw has no upper limit. Diluent is unlimited.
- A test that needs less than a pipette measures is given the smallest draw. All that's drawn for a
  test counts as used.
- New limits apply at once to every sample, including to the residue of tubes that exist.
- Open requests follow new limits at once, in the same transaction.
- When there isn't enough for all the tests, those that were added first come first. A supervisor
  changes that by canceling a test, and adding it again.
- The search may miss an awkward fraction, such as 8038/35751. Its test is then `beyond_limits`, and
  nothing is asked for it. An analyst can still make and record it.
- A plan spares the undiluted product first, then tubes, and then diluent.
- Once a step is recorded, the rest of the plan stands while it still works, unless another runs the
  same tests, is better, and needs no larger a bottle. So work that's under way keeps its place
  ahead of earlier tests.
- A plan that leaves no test waiting stands in the same way when a test is canceled, and after a void
  or a correction if it still leaves none waiting.
- A bottle or other work in between only changes the numbers of the plan's new tubes, and a dilution
  that no pending test needs any more is dropped.
- A test that fits on what the planned ones leave is planned too.
- If work under way runs a test that a fresh plan would leave out for lack of stock or tubes, the
  other tests are planned, and asked for, on what that work leaves.
- The shortfall is the size of one new bottle, including its residue. It leaves out tests that are
  beyond the limits.
- The lab doesn't wait for a bottle, so the shortfall allows for the plan's steps being done first.
  If they use the last of the 500 tubes, or stock that can't be made again, a waiting test becomes
  `beyond_limits`.
- A sample has at most one open request. Its volume follows the shortfall, and it closes when there
  is none: as fulfilled if a bottle did that, and otherwise as withdrawn, even if a bottle was
  corrected. A move withdraws it too, whatever the shortfall. It never reopens.
- A request goes to the sample's client at the time, and stays in that client's list alone.
- A move doesn't ask the new client, since asking is a supervisor's own act.
- A rare request may be over by a few dozen microliters. For example, take a bottle of 718 µL, a
  reserve of 500, 287 µL of 1/2 in stock, and tests of 1,100 µL at 1/10 and 100 µL at 1/4. The client
  is asked for 241 µL, and 220 would do.
- A request is only listed for the client. No mail is sent.
- Samples and requests have random ids, and accounts are numbered in order. It doesn't break rule 6
  that a client's id says how many accounts came before, or that their list of requests takes up to
  half a millisecond longer beside 5,000 of another's.
- Adding a member of staff gives a supervisor no right to their token, not even the first.
- A request for a token gets 401 if the caller's own has ended while it was open. Any other request
  that was already signed in may finish.
- A token that an earlier version handed out still works, unless it's for account 1. So rule 7 only
  covers such an account once the admin has replaced its token.
- No new name, product, note or reason may be blank. An account that already has a blank name is
  still listed, and can still sign in.
- Quotas for a sample: 500 portions and dilutions, 100 bottles, and 1,000 tests, of which 100 may be
  pending. A test, a reserve or a tube is at most a liter, and a bottle 1,000 liters.
- Past the quota of bottles, one is still accepted if it has all that an open request asks for.
- A strength's numerator and denominator are at most 10^18. A finer dilution is refused, not rounded.
