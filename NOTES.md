# Notes

## Open questions
SPEC.md is a short brief, so these were decided here.

- **Who is a researcher?** Whoever holds a token that the operator gave the server. A private track belongs to that researcher and not to a connection, so it's saved, and outlives a restart.
- **Does a feature that overlaps a gene count as upstream of it?** No. It has to lie wholly before the gene's first position. One that touches the gene is upstream, at distance 0.
- **What is ambiguous?** A position that the alignment sends to more than one place, or in both directions. Blocks that agree don't make it so. Two positions that are sent to the same place are both mapped.
- **What goes into a translated track?** Only the mapped pieces, since the others have no place in the new version. The reply that saves it says how many positions were left out.
- **May a shared track change?** It's never overwritten, but the researcher who committed it may drop it, and the name is then free again.

## Rules that must always hold
1. Tracks on different genome versions are never compared without translation.
2. Every position in a translated feature is accounted for, exactly once, as mapped, ambiguous or lost.
3. Stretches that merely touch end to end never count as overlapping, and no real overlap is missed.
4. The nearest feature upstream is on the side that the gene's direction says, and nothing there is nearer.
5. Subtraction leaves exactly the positions that the other track doesn't cover.
6. Nobody else can see or change my private tracks, or remove what I've shared.
7. A track is saved whole or not at all, and once I'm told that it's saved, a crash doesn't lose it.
