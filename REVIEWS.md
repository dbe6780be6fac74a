# Reviews

## 2027-01-07, at 8600e35
Two bugs, both of which reset a connection that should have had a reply. I found no wrong row, no lost track and no leak between researchers.

In the inputs below, *N blocks* are `chr1 S S+90 chr1 S S+90 +` and *N features* are `chr1 S S+50 peak +`, for S = 0, 100, 200 and so on.

### Bug 1. A researcher with no cursors is reset when a colleague begins cursors during her load
**Input.** Start the server with `STET_MEMORY=200M`.
1. Bob sends `ALIGN al hg19 hg38` with 100,000 blocks, and `LOAD one hg19` with `chr1 0 200`.
2. Ann sends `LOAD x hg19` and 150,000 features, but not yet `END`. Wait a second.
3. Bob sends `TRANSLATE one al` and `FETCH K 1`, for K from 1 to 6. Each gets `OK`.
4. Ann sends `END`.

**Right answer.** `OK 150000` or `ERR full`, on a connection that goes on working. README.md promises `ERR full` when a load doesn't fit "beside what cursors and other saves take". NOTES.md allows a reset for memory only of the connection whose own cursors take too much.

**What it did.** Ann's connection was reset with no reply, in four runs of four. Nothing was saved, and Bob's connection carried on. With step 3 before step 2, she gets `ERR full`. The same happens with `STET_MEMORY=3G`, 2,000,000 blocks and 2,000,000 features.

### Bug 2. A load, a save or a pool resets a connection whose cursors are within their limit
**Input.** No `STET_MEMORY`, on a machine with 24 GB. On one connection:
1. `ALIGN al hg19 hg38` with 2,000,000 blocks, and `LOAD big hg19` with 1,000,000 features.
2. `TRANSLATE big al` and `FETCH K 10`, for K from 1 to 7. Each gets `OK`, and together they add 1.7 GiB to the server's resident memory.
3. `POOL p big big`.

**Right answer.** `OK 2000000`, as on a new connection, or at least `ERR full`. README.md allows 32 cursors, NOTES.md resets a connection only if its cursors take over 2 GiB or more than the server has left, and about 20 GB was free.

**What it did.** It reset the connection with no reply, so all seven cursors were lost, and nothing was saved. A `LOAD` or a `SAVE` of 2,000,000 features does the same. Five or six cursors are enough if the features' names have 100 characters, and three if the chromosome's has too.

### For the owner to decide
I tried the gaps that README.md and NOTES.md name. These could hurt someone.
- **A data file that's cut short can undo a `DROP`.** After `kill -9`, I cut the last 3% off the current log. The server started without the last two saves, as README.md warns, and a dropped `lab/` track was shared again, which it doesn't mention. After a clean stop, or with a deeper cut, the server refuses to start, with exit code 4.
- **A data folder that's replaced while in use still gets an `OK` at first.** I moved the folder aside and put a copy in its place. The next `LOAD` got `OK`, and was missing after a restart. One sent 12 seconds later got `ERR unsaved`. No page warns of this.
- **Cursors have no quota of memory.** The eighth begun `TRANSLATE` by 2,000,000 blocks on one chromosome resets its connection. On a small server, Ann's cursors on dropped tracks left Bob with `ERR full` until she quit, though her `LIST` was empty.
- **An abandoned `SAVE` can't be stopped.** One of 1,000 features, each over 200,000 ambiguous or lost pieces, held up its researcher's next `LOAD` for 27 seconds after its client had left.
- **`LIFT` is slow on long features and a fragmented alignment.** 2,000 features that each span 100,000 blocks took 10 seconds.
- **Some text is misread without an error.** The tab-separated row whose name is `gene -` is loaded as `gene` on the minus strand. Rows on a chromosome whose name begins with `#` are skipped, though a translation can make them, and `POOL` keeps them.
- **`POOL` refuses an empty first track on another version,** as NOTES.md says, though there's nothing in it to mislabel. Refusing mixed versions departs from the ticket, but SPEC.md needs it.

### What else I tried, and found right
- 6,345 random rounds against a model of my own, a position at a time: every query and its `SAVE`, `ALIGN`, `CHAIN` and `POOL`, with ties, reversed blocks, short fetches, and positions at 0 and at the limit.
- Odd rows and names, CRLF, overlong lines, requests that are cut off, and a client that closes its sending side.
- Another researcher's tracks, cursors and shared names, and a full server whose strangers send a byte at a time.
- Eight connections of four researchers that load, pool and drop at once, through 12 kills and restarts. `SIGTERM` and `kill -9` during the largest pool.
- A full quota of 20,000,000 rows, with short names and the longest, and a restart. Filling a small server's memory, and restarting it.
- Waiting 100 seconds for a turn, and over 5 minutes. Reading a long reply slowly.
- A write that fails, a damaged or missing log, and a second server on the same folder, also through a link.
