# Notes

## Open questions
SPEC.md is a short brief, so these were decided here.

- **Who is a researcher?** Whoever holds a token that the operator gave the server. A private track belongs to that researcher and not to a connection, so it's saved, and outlives a restart.
- **Does a feature that overlaps a gene count as upstream of it?** No. It has to lie wholly before the gene's first position. One that touches the gene is upstream, at distance 0.
- **What is ambiguous?** A position that the alignment sends to more than one place, or in both directions. Blocks that agree don't make it so. Two positions that are sent to the same place are both mapped.
- **What goes into a saved TRANSLATE?** Only the mapped pieces, since the others have no place in the new version. The reply that saves it says how many positions were left out.
- **May a shared track change?** It's never overwritten, but the researcher who committed it may drop it, and the name is then free again.

## Rules that must always hold
1. Tracks on different genome versions are never compared without translation.
2. Every position in a translated feature is accounted for, exactly once, as mapped, ambiguous or lost.
3. Stretches that merely touch end to end never count as overlapping, and no real overlap is missed.
4. The nearest feature upstream is on the side that the gene's direction says, and nothing there is nearer.
5. Subtraction leaves exactly the positions that the other track doesn't cover.
6. Nobody else can see or change my private tracks, or remove what I've shared.
7. A track is saved whole or not at all, and once I'm told that it's saved, a crash doesn't lose it.
8. Someone without a token can't hold a connection for more than a few seconds while a researcher needs it.
9. LIFT lifts every feature once or rejects it once, and its four counts add up to its length and agree with TRANSLATE.
10. A lifted feature holds the new places of at least PERCENT of its positions, in order, on one chromosome and in one direction, and begins and ends on such a place.
11. A chain file gives exactly the blocks that it describes, or saves nothing.
12. A pooled track has every feature of every listed track, once for each time that the track is listed, and nothing else.
13. Pooling leaves the listed tracks as they were, and dropping one of them afterwards leaves the pooled track as it was.
14. A tab-separated feature is loaded with each column in its own place, or the whole load is refused.
15. A backup made as README.md says has everything that was confirmed, and not dropped, before it began.
16. A LOAD, ALIGN, CHAIN, SAVE or POOL that's short of memory gets `ERR full` and saves nothing, and my connection and cursors go on working.

## Other rules
- A track's, an alignment's or a genome's name is 1 to 64 letters, digits, dots, dashes and underscores. A chromosome's or a feature's is 1 to 100 printable ASCII characters. All are compared exactly, so `chr1` isn't `1`, and `hg38` isn't `GRCh38`.
- A position is at most 1,000,000,000,000. The server doesn't know chromosomes' lengths, and none is circular. A stretch with no positions is refused.
- One bad row refuses the whole load, and the reply gives its line, counted from the one after the request. Blank lines, and rows that begin with `#`, are skipped. Repeated rows are kept.
- Spaces and tabs both separate a row's fields, so a name can't have a space. A block or a chain's line may mix them. A row that begins with a tab, or has two tabs with no field between them, is refused, since a column is missing. Tabs at its end are ignored.
- A chain file's lines follow those two rules too, so a blank line doesn't end a chain. Of several faults, the first to come to light is reported: a chain that runs past an end is refused there, before its later lines are looked at.
- A chain's sizes, lengths and gaps are whole numbers from 0 to the largest position. Its score and ID can be any word. A chain may have no blocks, and chains aren't compared with each other, so two may overlap, or give one chromosome different sizes.
- A name that's in use is never replaced. Drop it first.
- Only UPSTREAM's genes have their strand taken into account. A distance is the number of positions between the two features.
- An alignment works in one direction, and its two versions have to differ.
- Blocks that continue each other exactly don't split a feature.
- PERCENT is written in digits alone.
- LIFT judges each feature by itself, so two may be lifted to the same place. Within a feature, two kept positions that are sent to the same place make it `shuffled`.
- A cursor belongs to its connection, and keeps reading what it was opened on, even if that's dropped. It stays open after its last row, so that it can still be saved.
- SAVE makes a feature of each row without merging them, so a feature that's upstream of two genes is saved twice. A result that's too large is refused whole.
- SAVE has no time limit, and goes on after its client has left. Long features and a fragmented alignment can keep it going for hours, and its researcher's other loads and saves get `ERR busy` until it ends or the server is restarted.
- POOL's first track sets the version even if it's empty. A later empty track may be on any version, since it has nothing to mislabel.
- POOL reads all its tracks at one moment, when its turn comes. Dropping one after that makes no difference to it.
- A departed researcher's data stays under their name, and nobody else can drop what they shared.
- A commit takes one of its author's 1,000 names, but its rows aren't counted a second time.
- A researcher's loads, saves and pools take turns. One that waits 5 minutes for its turn gets `ERR busy`.
- Blank lines between requests are skipped, but one before `AUTH` is a failed sign-in.
- The connection is closed after a failed sign-in, an unknown command or a line of over 4,096 bytes. It's also closed after 30 seconds of silence before signing in, an hour of it between requests or a minute within one, and if one request takes 15 minutes to arrive. It's reset if the client reads nothing of a long reply for a minute.
- Cursors have no quota of memory. One keeps a dropped track in memory, outside the quota of rows, so a researcher can leave everyone with `ERR full` until they disconnect.
- A request of over 256 bytes can get `ERR full` before it's looked at.
