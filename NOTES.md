# Notes

## Open questions
- **Does a supervisor still hold a colleague's token from an earlier version?** Those go on working,
  and the database doesn't say who asked for one. So rule 7 only covers such an account once the
  admin has replaced its token.
- **Is it still fine if a rare request is over by more than 5 µL?** It's taken to be, so no shortfall
  has changed. Of some 51,000 short samples under the starting limits, 1% were over, and 7 by more
  than 10 µL. The most was 22 µL, and 39 under other limits. For example, take a bottle of 718 µL, a
  reserve of 500, 287 µL of 1/2 in stock, and tests of 1,100 µL at 1/10 and 100 µL at 1/4. The client
  is asked for 241 µL, and 220 would do.

## Rules that must always hold
1. Every microliter is accounted for: what was received, plus diluent, equals what remains, plus
   what was spilled or used in tests. No tube holds less than nothing.
2. A tube's strength is the exact fraction that its dilutions give, and a test only gets liquid of
   exactly its strength, and at least its volume.
3. A plan never draws or adds less than a pipette can measure, overfills a tube, or counts on the
   residue at the bottom of one.
4. Nobody draws on the retest reserve until a supervisor releases it.
5. A client is asked for more only while the plan falls short, and what's asked for is enough,
   even if the lab follows its plan meanwhile.
6. A client sees only their own samples and requests, learns nothing of another's, and changes
   nothing.
7. Nobody but the admin can come by a token that records work in another person's name.
8. Changing `ADMIN_TOKEN` ends every earlier way to sign in as the admin.

## Other rules
- The reserve is a volume of undiluted product, which is stated when the sample is registered.
- The reserve is held in the oldest undiluted tubes, above their residue, in parts that a pipette
  can measure. After a spill it moves on to undiluted portions, and then to a new bottle.
- A spill may take the reserve. The plan then falls short, even if no test is pending.
- The plan's limits bind what analysts record. A draw that's too small to measure, or that reaches
  into the residue or the reserve, is refused. Only a spill is exempt.
- Records are final, even mistyped ones.
- A step may pool tubes, but only of one strength. All of a sample's bottles count as one product.
- A pipette can be used repeatedly, so a draw has no upper limit. Diluent is unlimited.
- A test that needs less than a pipette measures is given the smallest draw. All that's drawn for a
  test counts as used.
- New limits apply at once to every sample, including to the residue of tubes that exist.
- Open requests follow new limits at once, in the same transaction.
- When there isn't enough for all the tests, those that were added first come first. A supervisor
  changes that by canceling a test, and adding it again.
- The search may miss an awkward fraction, such as 8038/35751. Its test is then `beyond_limits`, and
  nothing is asked for it. An analyst can still make and record it.
- A plan spares the undiluted product first, then tubes, and then diluent.
- Once a step is recorded, the rest of the plan stands while it still works, unless another runs the
  same tests, is better, and needs no larger a bottle. So work that's under way keeps its place
  ahead of earlier tests.
- A plan that leaves no test waiting stands in the same way when a test is canceled.
- A bottle or other work in between only changes the numbers of the plan's new tubes, and a dilution
  that no pending test needs any more is dropped.
- A test that fits on what the planned ones leave is planned too.
- If work under way runs a test that a fresh plan would leave out for lack of stock or tubes, the
  other tests are planned, and asked for, on what that work leaves.
- The shortfall is the size of one new bottle, including its residue. It leaves out tests that are
  beyond the limits.
- The lab doesn't wait for a bottle, so the shortfall allows for the plan's steps being done first.
  If they use the last of the 500 tubes, or stock that can't be made again, a waiting test becomes
  `beyond_limits`.
- A sample has at most one open request. Its volume follows the shortfall, and it closes when there
  is none: as fulfilled if a bottle did that, and otherwise as withdrawn. It never reopens.
- A request is only listed for the client. No mail is sent.
- Samples and requests have random ids, and accounts are numbered in order. It doesn't break rule 6
  that a client's id says how many accounts came before, or that their list of requests takes about
  half a millisecond longer beside 5,000 of another's.
- Adding a member of staff gives a supervisor no right to their token, not even the first.
- A request for a token gets 401 if the caller's own has ended while it was open. Any other request
  that was already signed in may finish.
- A token that an earlier version handed out still works, unless it's for account 1.
- No new name, product, note or reason may be blank. An account that already has a blank name is
  still listed, and can still sign in.
- Quotas for a sample: 500 portions and dilutions, 100 bottles, and 1,000 tests, of which 100 may be
  pending. A test, a reserve or a tube is at most a liter, and a bottle 1,000 liters.
- Past the quota of bottles, one is still accepted if it has all that an open request asks for.
- A strength's numerator and denominator are at most 10^18. A finer dilution is refused, not rounded.
