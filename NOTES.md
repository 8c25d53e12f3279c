# Notes

## Open questions
- **Is the reserve a volume of undiluted product?** It's taken to be, and is stated when the sample
  is registered.
- **Do the plan's limits bind what analysts record?** They do here: a draw that's too small to
  measure, or that reaches into the residue or the reserve, is refused. Only a spill is exempt.
- **How is a mistyped record put right?** The brief doesn't say, so records are final for now.
- **Which tests come first when there isn't enough for all?** Those that were added first. A
  supervisor changes that by canceling a test, and adding it again.

## Rules that must always hold
1. Every microliter is accounted for: what was received, plus diluent, equals what remains, plus
   what was spilled or used in tests. No tube holds less than nothing.
2. A tube's strength is the exact fraction that its dilutions give, and a test only gets liquid of
   exactly its strength, and at least its volume.
3. A plan never draws or adds less than a pipette can measure, overfills a tube, or counts on the
   residue at the bottom of one.
4. Nobody draws on the retest reserve until a supervisor releases it.
5. A client is asked for more only while the plan falls short, and what's asked for is enough.
6. A client sees only their own samples and requests, and changes nothing.
