# Genome interval query server

A TCP server that joins genome annotations by overlap or proximity, and translates them between reference versions, reporting every piece that splits or fails to map. It can also lift whole genes, starting from a UCSC chain file. Researchers load private tracks, read results through cursors, and commit the useful ones for the laboratory.

## Running it
Give each researcher a random token of at least 16 bytes.

    stet build
    export ANN=$(od -An -N16 -tx1 /dev/urandom | tr -d ' ')
    export TOKENS="ann:$ANN"
    tmp/main --listen 127.0.0.1:7700 --data data & echo $! > server.pid

`TOKENS` is a list of `name:token` pairs with commas between them. Connections aren't encrypted, so use a tunnel on a network that you don't trust.

**Never give a departed researcher's name to someone new.** Their data stays under that name, so whoever gets it can read their private tracks and drop what they shared.

Once it's listening, try this in bash:

    exec 3<> /dev/tcp/127.0.0.1/7700
    cat >&3 << EOF
    AUTH $ANN
    LOAD genes hg19
    chr1 150 350 abc +
    END
    ALIGN lift hg19 hg38
    chr1 100 200 chr1 1100 1200 +
    chr1 300 400 chr7 500 600 -
    END
    TRANSLATE genes lift
    FETCH 1
    SAVE 1 lifted
    COMMIT lifted lab/genes
    QUIT
    EOF
    cat <&3

It prints:

    OK
    OK 1
    OK 2
    OK 1
    ROW chr1 150 350 abc + 1/3 150 200 mapped chr1 1150 1200 abc + forward
    ROW chr1 150 350 abc + 2/3 200 300 lost
    ROW chr1 150 350 abc + 3/3 300 350 mapped chr7 550 600 abc - reversed
    OK 3 done
    OK 2 mapped=100 ambiguous=0 lost=100
    OK
    OK

## Lifting genes with a chain file
`TRANSLATE` cuts a gene at every gap. `LIFT` carries it over whole, or rejects it with a reason. For real files, put `$(zcat hg19ToHg38.over.chain.gz)` and `$(cut -f1-4,6 genes.bed)` in place of the rows below.

    exec 3<> /dev/tcp/127.0.0.1/7700
    cat >&3 << EOF
    AUTH $ANN
    CHAIN over hg19 hg38
    chain 900 chr1 10000 + 100 400 chr1 20000 + 1100 1410 1
    100 10 20
    190

    chain 500 chr1 10000 + 400 600 chr7 1000 - 300 495 2
    50 5 0
    145
    END
    LOAD genes19 hg19
    chr1 150 350 a +
    chr1 300 500 c +
    chr1 398 600 e +
    END
    LIFT genes19 over
    FETCH 1
    SAVE 1 genes38
    SAVE 1 failed rejected
    QUIT
    EOF
    cat <&3

That saves a and e as genes38, on hg38, and leaves c in failed, on hg19, to be tried again. It prints:

    OK
    OK 4
    OK 3
    OK 1
    ROW chr1 150 350 a + 190 0 0 10 lifted chr1 1150 1360 a + forward
    ROW chr1 300 500 c + 100 95 0 5 split
    ROW chr1 398 600 e + 195 2 0 5 lifted chr7 505 700 e - reversed
    OK 3 done
    OK 2 lifted=2 rejected=1
    OK 1 lifted=2 rejected=1
    OK

Each position is mapped, ambiguous or lost just as in `TRANSLATE`. A feature's mapped positions are grouped by new chromosome and direction. Those of the largest group are *kept*, and the rest are *stray*. The new stretch runs from the lowest to the highest new place of a kept position, gaps included.

After the feature, a row has the counts `KEPT STRAY AMBIGUOUS LOST`, and the first of these verdicts that applies. PERCENT is a whole number from 1 to 100, and is 95 if it's left out. Shares are of the feature's whole length, without rounding.

| Verdict | When |
|-|-|
| `unmapped` | No position is mapped |
| `partial` | Under PERCENT is mapped |
| `split` | Under PERCENT is kept, or groups tie for largest |
| `shuffled` | The kept positions' new places don't strictly rise, or strictly fall if reversed |
| `stretched` | The new stretch is over twice the feature's length |
| `lifted FEATURE forward` or `lifted FEATURE reversed` | Otherwise. It's the new stretch, with the old name, and the strand turned around if reversed |

**`LIFT` judges by blocks and not by chains, so it can differ from UCSC's liftOver.** An alignment doesn't record which chain a block came from, or its score. So a gene may be lifted across two chains, and where two chains disagree about a position, it's ambiguous.

## Backing up
**Never copy the data folder while the server is running.** Such a copy may not start, or may start without tracks that were confirmed long before, and give no error.

These commands stop the server, wait until it has ended, copy its data and start it again. Run them in bash, in the folder where it was started, with `TOKENS` set as it was then. Researchers lose their connections and cursors, and any load or save that's unfinished.

    kill "$(cat server.pid)"
    while kill -0 "$(cat server.pid)" 2> /dev/null; do sleep 1; done
    BACKUP=backup-$(date +%Y%m%d-%H%M%S)
    ! (: < /dev/tcp/127.0.0.1/7700) 2> /dev/null &&
      cp -aH data "$BACKUP.partial" && sync && mv -T "$BACKUP.partial" "$BACKUP" &&
      echo "saved $BACKUP"
    tmp/main --listen 127.0.0.1:7700 --data data & echo $! > server.pid

There's a backup only if that prints `saved` and a folder's name. It then has everything that was confirmed, and not dropped, before you began. Nothing is copied while a server is still listening, as when server.pid is out of date. Keep a copy of the whole folder on another disk, and keep it private, since it has everyone's tracks.

### Restoring
**Never swap or overwrite the data folder under a running server.** A load may still get `OK`, and be gone after the next restart.

**A restore brings back whatever was dropped since the backup, even shared tracks,** which the whole laboratory can then read again. It also loses whatever was saved since. So tell the researchers, who will have to repeat both.

Set `BACKUP` to the name of the backup's folder, and run these in the same way. If the server has already ended, leave out the first two lines.

    kill "$(cat server.pid)"
    while kill -0 "$(cat server.pid)" 2> /dev/null; do sleep 1; done
    ! (: < /dev/tcp/127.0.0.1/7700) 2> /dev/null &&
      rm -rf data.partial && cp -aH "$BACKUP" data.partial && sync &&
      mkdir -p data && mv -T data "replaced-$(date +%Y%m%d-%H%M%S)" && mv -T data.partial data &&
      sync && echo "restored $BACKUP"
    tmp/main --listen 127.0.0.1:7700 --data data & echo $! > server.pid

It has worked if that prints `restored`. Again, nothing is done while a server is still listening. The backup is left as it was, and the data that it replaced is kept in a folder whose name begins with `replaced-`.

## The protocol
A request is a line of words. Its reply is any number of `ROW` lines, and then `OK …` or `ERR CODE explanation`. Positions count from 0 and a stretch excludes its end, as in BED, so `10 20` and `20 30` touch but don't overlap. A name that begins with `lab/` is shared, and any other is private.

| Request | What it does | After `OK` |
|-|-|-|
| `AUTH TOKEN` | Signs in. It has to be the first line | |
| `LOAD NAME GENOME` | Saves the features that follow, up to a line `END` | their number |
| `ALIGN NAME FROM TO` | Saves the blocks that follow, up to a line `END` | their number |
| `CHAIN NAME FROM TO` | Does the same with the lines of a chain file | the number of blocks |
| `LIST` | Sends `NAME track GENOME ROWS OWNER` or `NAME alignment FROM TO ROWS OWNER` for each | their number |
| a query, below | Opens a cursor | its number |
| `FETCH CURSOR [COUNT]` | Sends the next rows, or all that are left | their number, and `more` or `done` |
| `SAVE CURSOR NAME` | Saves the whole result as a private track | its size, and a translation's totals of positions or a lift's of features |
| `SAVE CURSOR NAME rejected` | Saves the features that a `LIFT` rejected, unchanged and on the old version | the same |
| `CLOSE CURSOR` | Closes a cursor | |
| `POOL NAME TRACK TRACK…` | Saves all the features of two or more tracks as a private track | its size |
| `COMMIT NAME lab/NAME` | Shares a private track or alignment | |
| `DROP NAME` | Removes something that you loaded, saved or committed | |
| `QUIT` | Ends the connection | |

A feature is `CHROMOSOME START END [NAME [STRAND]]`, where a strand is `+`, `-` or `.`. For a BED file, `cut -f1-4,6` gives that. If there's a tab between any two of a feature's fields, each column has to be one word, or the load gets `ERR row`. Spaces around a column are ignored. A block is `CHROMOSOME START END NEW_CHROMOSOME NEW_START NEW_END DIRECTION`, where `-` marks a reversed section. Both of its stretches are numbered along the forward strand, and have the same length.

A chain is a header, `chain SCORE CHROMOSOME SIZE + START END NEW_CHROMOSOME NEW_SIZE STRAND NEW_START NEW_END [ID]`, then any number of lines `LENGTH GAP NEW_GAP`, and a last line `LENGTH`. Each length but 0 makes a block, and the gaps are skipped after it. Where STRAND is `-`, the blocks are reversed, and new positions count from the far end. `ERR row` gives the number of a malformed line, or of the header of a chain that's unfinished, passes either size or doesn't add up to both its ends.

A query goes through its first track in order of chromosome, start and end. Each row begins with the five words of a feature from that track.

| Query | The rest of each row | What `SAVE` keeps of a row |
|-|-|-|
| `SCAN TRACK` | | the feature |
| `OVERLAP TRACK OTHER` | a feature that overlaps it, and how many positions they share | the shared part |
| `SUBTRACT TRACK OTHER` | `START END` of a part that the other track doesn't cover | that part |
| `UPSTREAM GENES OTHER` | `nearest FEATURE DISTANCE`, once for each tie, or `none`, or `unstranded` | the nearest feature |
| `TRANSLATE TRACK ALIGNMENT` | `PIECE/PIECES START END`, and then `mapped FEATURE forward`, `mapped FEATURE reversed`, `ambiguous` or `lost` | a mapped piece, on the new version |
| `LIFT TRACK ALIGNMENT [PERCENT]` | `KEPT STRAY AMBIGUOUS LOST` and a verdict, as above | a lifted feature, on the new version |

`POOL` merges and clips nothing, and takes a track as often as it's listed. Features with the same chromosome, start and end come in the order that their tracks were listed, and then in `SCAN`'s. The new track is on the first track's genome version, and if any feature is on another, the reply is `ERR genome`, so translate or lift it first.

A request that gets `ERR` changes nothing, except that after `ERR unsure`, or no reply, it may have been saved whole. `LIST` will tell, but a save goes on after its connection is lost, so give it time to end.

## Limits
A track or an alignment has up to 2,000,000 rows, and a researcher may keep 1,000 names and 20,000,000 rows. A connection may have 32 cursors. A fetched result can be of any size. Tracks are held in memory as well as on disk, at about 150 MB for a million features, or twice that with the longest names. A load, a save or a pool gets `ERR full` unless about six times as much is free, beside what cursors and other saves take. The largest takes about 5 seconds to load and 1 or 2 to query. Pooling takes about as long as saving a `SCAN` of as many features, or twice that if hundreds of tracks are listed. If its rows are all on one chromosome, a query can hold up other clients for most of a second. `LIFT` does that again for each feature that spans millions of blocks.

The server's memory limit is `STET_MEMORY`, as in `STET_MEMORY=8G`, or else all that the machine or its container has. A `LOAD`, `ALIGN`, `CHAIN`, `SAVE` or `POOL` that runs short of it, at any point, gets `ERR full` and saves nothing, and its connection and cursors go on working. A `SAVE` also needs room for an index of its own, like the one below, however small its result is.

**A `FETCH` that runs out of memory resets its own connection,** with no reply, and that connection's cursors are lost. From its first `FETCH` until its last row, a cursor holds an index of the other track or the alignment on one chromosome. For 2,000,000 blocks that's about 250 MB, or twice that with the longest names. The reset comes in either of two cases, so `CLOSE` the cursors that you won't finish:
- The connection's cursors would take over 2 GiB, as the eighth on 2,000,000 blocks does. Loads, saves and pools don't count toward that.
- The server is nearly out of memory, whoever is using it. That's at about seven eighths of its limit, and can be sooner when several connections hold large cursors. A connection whose cursors have taken the very last of it may instead be reset just after the reply, or by a long `LIST`.

If a file in the data folder is cut short, as by an interrupted copy, the server takes that for a crash. It starts without the latest saves, and only its log says so.

## What's proved
The proofs say what's in an answer, and not that a request gets one. That a valid request is accepted, and that a shortage of memory gets `ERR full`, are only tested.

**Queries.** A cursor gives every row of its result once, and no others. That `FETCH` sends each of those rows, wherever it stops, and rightly says `more` or `done`, is only tested. src/answers.stet has the exact rules.
- A track is put in order of chromosome, start and end when it's made, and ties stay in the order that they were given.
- `OVERLAP` finds each feature on the same chromosome that shares a position, and no others, so touching never counts.
- `SUBTRACT` leaves exactly the positions that nothing covers, each once.
- `UPSTREAM` finds exactly the nearest features on the side that the gene's direction says, each tie once, and none that overlaps the gene.
- `TRANSLATE` puts every position of a feature in exactly one piece. The piece is lost if no block holds the position, ambiguous if two disagree about it, and otherwise mapped as its blocks say. A forward block keeps its positions in order. A reversed block mirrors them, and turns the strand around.
- `LIFT` gives each feature one row. Its four counts add up to the feature's length, and agree with `TRANSLATE`. Its verdict is the first that applies.
- A lifted feature holds the new places of at least PERCENT of its positions, in order, on one chromosome and in one direction, and begins and ends on such a place.

**Saved results.** `SAVE` keeps just what the table of queries says. A translation's three totals add up to the length of its track. Its saved pieces hold the new place of every mapped position and nothing else, and their lengths add up to the mapped total. A lift's two totals add up to the number of its features, each of which goes into just one of its two saves.

**Pooling.** `POOL` makes a track with every feature of every listed track, once for each time that the track is listed, and nothing else. Ties are in the order of the list, and then of each track. That the listed tracks are still there afterwards, and that dropping one leaves the pool there, are only tested.

**Chain files.** Each line of a chain gives exactly the block that it describes, and no block reaches outside either chromosome. A well-formed line is refused exactly when it's out of place, or its chain runs past a chromosome's size or doesn't add up. Feeding in the lines, gathering their blocks and checking at `END` that the last chain is finished are only tested.

**Versions.**
- Two tracks are only compared if they're on the same genome version.
- A track is only translated or lifted by an alignment from its own version.
- A saved translation or lift is on the new version. Rejected features, and every other saved result, stay on the version that they were on.
- `POOL` never changes a feature's version.

**Where those proofs stop.** They begin once a line has been parsed, and end before a row is written as text or a track is stored. They rely on the store to give back each track and alignment as it was made: in order, whole and on its version. Making one so is proved, and so is splitting it into pages and joining them again. Storing and finding those pages is only tested.

**Privacy.**
- `LIST` finds all that's yours or shared, and nothing else.
- What others keep privately makes no difference to the tracks that you read, to your quotas, or to whether you may use a name, `COMMIT` or `DROP`. This is proved of one step at a time, for the steps that src/privacy.stet lists.
- You can add and remove only your own private names and your own commits. No name is overwritten.
- Nothing alters the rows of a saved track or alignment, and nobody can alter another researcher's unfinished save. No two researchers' names lead to the same stored rows. This is proved from an empty store on, and isn't checked of data that an earlier version saved.

These rely on sign-in, on each command acting for whoever signed in, and on the store's library. None covers timing or memory, which researchers share, so a slow reply or `ERR full` can show that others are using the server.

**Sign-in.** An attempt to sign in reads at most one line. That a failed attempt ends the connection, and that a full server makes room for a researcher by ending clients that haven't sent that line, are only tested.

## What's checked at run time
A change is refused if it gives a track or an alignment its name with more or fewer rows saved than it should have. The proved rules about whose names a change may touch, and about overwriting, are checked on every change too.

## What's only tested
- Reading requests and rows, and writing replies. Each query is compared, from text to text, with a model that looks at one position at a time, also across the edges of pages. Chain files are compared with a model too, and `POOL` with fetching its tracks and loading their rows.
- That a command acts on the names that it was given, that a valid one is accepted, and that a track keeps its version in the store. Two researchers' replies are compared with a model that keeps their data apart, through restarts.
- Checking a token, that a cursor belongs to its connection, and the sizes of the quotas.
- That a save is whole or absent, is kept once it's confirmed, and leaves nothing behind if it fails. A large `LOAD`, `ALIGN`, `CHAIN`, `SAVE` and `POOL` each lose power before, between and after their batches, and get a sample of simulated crashes and disk faults.
- Backing up and restoring. test/backup.py runs the commands on this page, also during loads and drops.
- The largest sizes, and a shortage of memory while several researchers save at once or a colleague's cursors take it, by the scripts in test/ and slow/.
