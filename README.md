# Genome interval query server

A TCP server that joins genome annotations by overlap or proximity, and translates them between reference versions, reporting every piece that splits or fails to map. Researchers load private tracks, read results through cursors, and commit the useful ones for the laboratory.

## Running it
Give each researcher a random token of at least 16 bytes.

    stet build
    export ANN=$(od -An -N16 -tx1 /dev/urandom | tr -d ' ')
    TOKENS="ann:$ANN" tmp/main --listen 127.0.0.1:7700 --data data &

`TOKENS` is a list of `name:token` pairs with commas between them. Connections aren't encrypted, so use a tunnel on a network that you don't trust. Once it's listening, try this in bash:

    exec 3<> /dev/tcp/127.0.0.1/7700
    cat >&3 << EOF
    AUTH $ANN
    LOAD genes hg19
    chr1 150 350 abc +
    END
    ALIGN lift hg19 hg38
    chr1 100 200 chr1 1100 1200 +
    chr1 300 400 chr7 500 600 -
    END
    TRANSLATE genes lift
    FETCH 1
    SAVE 1 lifted
    COMMIT lifted lab/genes
    QUIT
    EOF
    cat <&3

It prints:

    OK
    OK 1
    OK 2
    OK 1
    ROW chr1 150 350 abc + 1/3 150 200 mapped chr1 1150 1200 abc + forward
    ROW chr1 150 350 abc + 2/3 200 300 lost
    ROW chr1 150 350 abc + 3/3 300 350 mapped chr7 550 600 abc - reversed
    OK 3 done
    OK 2 mapped=100 ambiguous=0 lost=100
    OK
    OK

## The protocol
A request is a line of words. Its reply is any number of `ROW` lines, and then `OK …` or `ERR CODE explanation`. Positions count from 0 and a stretch excludes its end, as in BED, so `10 20` and `20 30` touch but don't overlap. A name that begins with `lab/` is shared, and any other is private.

| Request | What it does | After `OK` |
|-|-|-|
| `AUTH TOKEN` | Signs in. It has to be the first line | |
| `LOAD NAME GENOME` | Saves the features that follow, up to a line `END` | their number |
| `ALIGN NAME FROM TO` | Saves the blocks that follow, up to a line `END` | their number |
| `LIST` | Sends `NAME track GENOME ROWS OWNER` or `NAME alignment FROM TO ROWS OWNER` for each | their number |
| a query, below | Opens a cursor | its number |
| `FETCH CURSOR [COUNT]` | Sends the next rows, or all that are left | their number, and `more` or `done` |
| `SAVE CURSOR NAME` | Saves the whole result as a private track | its size, and a translation's totals of positions |
| `CLOSE CURSOR` | Closes a cursor | |
| `COMMIT NAME lab/NAME` | Shares a private track or alignment | |
| `DROP NAME` | Removes something that you loaded, saved or committed | |
| `QUIT` | Ends the connection | |

A feature is `CHROMOSOME START END [NAME [STRAND]]`, where a strand is `+`, `-` or `.`. For a BED file, `cut -f1-4,6` gives that. A block is `CHROMOSOME START END NEW_CHROMOSOME NEW_START NEW_END DIRECTION`, where `-` marks a reversed section. Both of its stretches are numbered along the forward strand, and have the same length.

A query goes through its first track in order of chromosome, start and end. Each row begins with the five words of a feature from that track.

| Query | The rest of each row | What `SAVE` keeps of a row |
|-|-|-|
| `SCAN TRACK` | | the feature |
| `OVERLAP TRACK OTHER` | a feature that overlaps it, and how many positions they share | the shared part |
| `SUBTRACT TRACK OTHER` | `START END` of a part that the other track doesn't cover | that part |
| `UPSTREAM GENES OTHER` | `nearest FEATURE DISTANCE`, once for each tie, or `none`, or `unstranded` | the nearest feature |
| `TRANSLATE TRACK ALIGNMENT` | `PIECE/PIECES START END`, and then `mapped FEATURE forward`, `mapped FEATURE reversed`, `ambiguous` or `lost` | a mapped piece, on the new version |

A request that gets `ERR` changes nothing, except that after `ERR unsure`, or no reply, it may have been saved whole. `LIST` will tell, but a save goes on after its connection is lost, so give it time to end.

## Limits
A track or an alignment has up to 2,000,000 rows, and a researcher may keep 1,000 names and 20,000,000 rows. A connection may have 32 cursors. A fetched result can be of any size. Tracks are held in memory as well as on disk, at about 150 MB for a million features, or twice that with the longest names. A load or a save gets `ERR full` unless about six times as much is free, beside what cursors and other saves take. The largest takes about 5 seconds to load and 1 or 2 to query. If its rows are all on one chromosome, a query can hold up other clients for most of a second.

If a file in the data folder is cut short, as by an interrupted copy, the server takes that for a crash. It starts without the latest saves, and only its log says so.

## What's proved
**Queries.** src/answers.stet says what each has to find, in terms of whole tracks. A cursor gives exactly those rows, each once, for every feature of its first track, wherever the pages and the fetches end.
- A track is put in order of chromosome, start and end when it's made.
- `OVERLAP` finds each feature on the same chromosome that shares a position, and no others, so touching never counts.
- `SUBTRACT` leaves exactly the positions that nothing covers, each once.
- `UPSTREAM` finds exactly the nearest features on the side that the gene's direction says, each tie once, and none that overlaps the gene.
- `TRANSLATE` puts every position of a feature in exactly one piece. The piece is lost if no block holds the position, ambiguous if two disagree about it, and otherwise mapped as its blocks say. A block's positions keep their order, or in a reversed one are mirrored, and the strand is turned around.

**Saved results.** `SAVE` makes its track of what the table above says of each row. A translation's three totals add up to the length of its track. Its saved pieces hold the new place of every mapped position and nothing else, and their lengths add up to the mapped total.

Those proofs begin with parsed rows, and end before a row is written as text or a track is handed to the store. They suppose that the second track, or the alignment, is in order. It's proved to be so when it's made, with no row lost or repeated, and to be the same when it's put together from its pages. That the store is given those pages in order, and keeps them, is only tested.

**Versions.** The two tracks of a comparison are always on one genome version, and the alignment of a translation is always from its track's version. `SAVE` makes its track on the version of the tracks that were compared, or on the one that the alignment leads to.

**Privacy.**
- What `LIST` finds, the tracks that a query is given, and whether and why the saved data refuses a query, a `COMMIT`, a `DROP` or a new name, are the same whatever other researchers keep privately. That includes the quotas. `LIST` finds all that's yours or shared, and nothing else.
- A change that's made for a researcher adds and removes only their own private names, and only shared names that they're the author of. No name is overwritten.
- No change alters the rows of anything that has a name, or of another researcher's unfinished save, and no two researchers' names lead to the same stored rows.

These trust sign-in, each command to pass on who has signed in, and the store's library. The first covers the uses that src/privacy.stet lists, one at a time. The last is proved from an empty store on, and isn't checked of data that an earlier version saved. None covers timing or memory, which researchers share, so a slow reply or `ERR full` can show that others are using the server.

**Sign-in.** At most one line is read before a client is signed in or turned away. That a full server then makes room for a researcher, by ending clients that haven't sent that line, is only tested.

## What's checked at run time
A change is refused if it gives a track or an alignment its name with more or fewer rows saved than it should have. The proved rules about whose names a change may touch, and about overwriting, are checked on every change too.

## What's only tested
- Reading requests and rows, and writing replies. Each query is compared, from text to text, with a model that looks at one position at a time, also across the edges of pages.
- That a command acts on the names that it was given, that a valid one is accepted, and that a track keeps its version in the store. Two researchers' replies are compared with a model that keeps their data apart, through restarts.
- Checking a token, that a cursor belongs to its connection, and the sizes of the quotas.
- That a save is whole or absent, is kept once it's confirmed, and leaves nothing behind if it fails. A large `LOAD`, `ALIGN` and `SAVE` each lose power before, between and after their batches, and get a sample of simulated crashes and disk faults.
- The largest sizes, and a shortage of memory while several researchers save at once, by the scripts in test/ and slow/.
