# Reviews

## 2027-01-07, at 8600e35
Two bugs, both of which reset a connection that should have had a reply. I found no wrong row, no lost track and no leak between researchers.

In the inputs below, *N blocks* are `chr1 S S+90 chr1 S S+90 +` and *N features* are `chr1 S S+50 peak +`, for S = 0, 100, 200 and so on.

### Bug 1. A researcher with no cursors is reset when a colleague begins cursors during her load
**Input.** Start the server with `STET_MEMORY=200M`.
1. Bob sends `ALIGN al hg19 hg38` with 100,000 blocks, and `LOAD one hg19` with `chr1 0 200`.
2. Ann sends `LOAD x hg19` and 150,000 features, but not yet `END`. Wait a second.
3. Bob sends `TRANSLATE one al` and `FETCH K 1`, for K from 1 to 6. Each gets `OK`.
4. Ann sends `END`.

**Right answer.** `OK 150000` or `ERR full`, on a connection that goes on working. README.md promises `ERR full` when a load doesn't fit "beside what cursors and other saves take". NOTES.md allows a reset for memory only of the connection whose own cursors take too much.

**What it did.** Ann's connection was reset with no reply, in four runs of four. Nothing was saved, and Bob's connection carried on. With step 3 before step 2, she gets `ERR full`. The same happens with `STET_MEMORY=3G`, 2,000,000 blocks and 2,000,000 features.

### Bug 2. A load, a save or a pool resets a connection whose cursors are within their limit
**Input.** No `STET_MEMORY`, on a machine with 24 GB. On one connection:
1. `ALIGN al hg19 hg38` with 2,000,000 blocks, and `LOAD big hg19` with 1,000,000 features.
2. `TRANSLATE big al` and `FETCH K 10`, for K from 1 to 7. Each gets `OK`, and together they add 1.7 GiB to the server's resident memory.
3. `POOL p big big`.

**Right answer.** `OK 2000000`, as on a new connection, or at least `ERR full`. README.md allows 32 cursors, NOTES.md resets a connection only if its cursors take over 2 GiB or more than the server has left, and about 20 GB was free.

**What it did.** It reset the connection with no reply, so all seven cursors were lost, and nothing was saved. A `LOAD` or a `SAVE` of 2,000,000 features does the same. Five or six cursors are enough if the features' names have 100 characters, and three if the chromosome's has too.

### For the owner to decide
I tried the gaps that README.md and NOTES.md name. These could hurt someone.
- **A data file that's cut short can undo a `DROP`.** After `kill -9`, I cut the last 3% off the current log. The server started without the last two saves, as README.md warns, and a dropped `lab/` track was shared again, which it doesn't mention. After a clean stop, or with a deeper cut, the server refuses to start, with exit code 4.
- **A data folder that's replaced while in use still gets an `OK` at first.** I moved the folder aside and put a copy in its place. The next `LOAD` got `OK`, and was missing after a restart. One sent 12 seconds later got `ERR unsaved`. No page warns of this.
- **Cursors have no quota of memory.** The eighth begun `TRANSLATE` by 2,000,000 blocks on one chromosome resets its connection. On a small server, Ann's cursors on dropped tracks left Bob with `ERR full` until she quit, though her `LIST` was empty.
- **An abandoned `SAVE` can't be stopped.** One of 1,000 features, each over 200,000 ambiguous or lost pieces, held up its researcher's next `LOAD` for 27 seconds after its client had left.
- **`LIFT` is slow on long features and a fragmented alignment.** 2,000 features that each span 100,000 blocks took 10 seconds.
- **Some text is misread without an error.** The tab-separated row whose name is `gene -` is loaded as `gene` on the minus strand. Rows on a chromosome whose name begins with `#` are skipped, though a translation can make them, and `POOL` keeps them.
- **`POOL` refuses an empty first track on another version,** as NOTES.md says, though there's nothing in it to mislabel. Refusing mixed versions departs from the ticket, but SPEC.md needs it.

### What else I tried, and found right
- 6,345 random rounds against a model of my own, a position at a time: every query and its `SAVE`, `ALIGN`, `CHAIN` and `POOL`, with ties, reversed blocks, short fetches, and positions at 0 and at the limit.
- Odd rows and names, CRLF, overlong lines, requests that are cut off, and a client that closes its sending side.
- Another researcher's tracks, cursors and shared names, and a full server whose strangers send a byte at a time.
- Eight connections of four researchers that load, pool and drop at once, through 12 kills and restarts. `SIGTERM` and `kill -9` during the largest pool.
- A full quota of 20,000,000 rows, with short names and the longest, and a restart. Filling a small server's memory, and restarting it.
- Waiting 100 seconds for a turn, and over 5 minutes. Reading a long reply slowly.
- A write that fails, a damaged or missing log, and a second server on the same folder, also through a link.

## 2027-01-07, second review, at 685a799
One small bug, of the same kind as the two above. I found no wrong row, no lost track and no leak between researchers. *N blocks* and *N features* are as above.

### Bug 3. Saving a one-feature lift resets the connection when memory is short
It needs no colleague and no begun cursor, and is far below 2 GiB.

**Input.** Start the server with `STET_MEMORY=1G`. As the only researcher:
1. `ALIGN al hg19 hg38` with 1,000,000 blocks, and `LOAD one hg19` with `chr1 0 200`.
2. `LOAD fK hg19` with 100,000 features, for K from 0 to 44. Each gets `OK`, and the server's resident memory is then about 660 MB.
3. On a new connection, `LIFT one al 50`, which gets `OK 1`, and then `SAVE 1 x`.

**Right answer.** `OK 1 lifted=1 rejected=0` or `ERR full`, on a connection that goes on working. README.md promises `ERR full` for a save that doesn't fit. NOTES.md allows a reset if a connection's cursors take more than is left, which covers a `FETCH`, but this cursor was never fetched from.

**What it did.** It reset the connection with no reply, in four runs of four. A `LOAD` of another 100,000 features then got `OK`. Saving `TRANSLATE one al` gets `ERR full` in some states and a reset in others, such as after a restart with 42 of those tracks.

### More on bug 2
One cursor is enough. With no `STET_MEMORY`, align 2,000,000 blocks whose chromosomes' names have 100 characters, and load one feature that spans them all. `TRANSLATE`, `FETCH 1 10` and `SAVE 1 x` reset the connection. Without the `FETCH`, the save gets `OK 2000000`.

### For the owner to decide
- **Copying the data folder while the server runs isn't a safe backup,** and README.md gives no other way. I copied it a file at a time, at about 40 MB/s, during large loads and drops. Of 14 finished copies, five wouldn't start (exit code 4). One started without two tracks that had been confirmed before the copy began, and its log only mentioned incomplete lines. With a plain, fast `cp`, one copy in 157 lacked such a track. README.md only warns of an interrupted copy.
- **The server accepts more data than it can then query.** After step 2 of bug 3, `FETCH` of `TRANSLATE one al` resets its connection too, though it has only four rows. NOTES.md allows that. Connections are reset at three quarters of the memory limit, which no page says.
- **A space in a tab-separated chromosome's name shifts the columns, without an error.** The three columns `scaffold 12`, `100` and `200` are loaded as `scaffold 12 100`, named `200`. Unlike the case of `gene -` above, the positions are wrong.
- **`TOKENS` accepts two settings that look like mistakes.** The name `Ann Lee` gives `LIST` rows an extra word. With a space in place of a comma between two pairs, the server starts, and neither token signs in.

### What else I tried, and found right
- Every row of `SCAN`, `OVERLAP`, `SUBTRACT`, `UPSTREAM` and `TRANSLATE` against a model of my own, at full size: 60,000 genes and 2,000,000 unsorted peaks on about 3,000 chromosomes, and a chain file of 354,960 blocks. Another researcher read them through `lab/`, before and after a rewrite of the log and a kill.
- Ten connections that load, pool, query, save and drop on a small server, also through 31 kills and stops. What was confirmed stayed, and the server had as much room afterwards as before. Queries and `SAVE`s were sometimes reset for memory.
- Thirty rounds of the largest `LOAD` and `SAVE` on one connection, dropped from another. Neither memory nor the data folder kept growing.
- Filling memory by `POOL`, by `SAVE` and by small loads, and restarting. Loading straight after a `DROP` or an `ERR full`.
- Time limits on the real clock: loads that take 14 and 16 minutes to arrive, a 16-minute `FETCH`, 16 minutes between requests, and silence before and within one. I didn't wait out the hour.
- A full server whose strangers fail to sign in and go on sending. A researcher got in after 8 seconds.
- 2,000,000 chromosomes, nested blocks, positions up to the limit, and 100,000,000 comments or bad rows. Others waited 1.1 seconds at most.
- Researchers named an, ann and anna, odd numbers and names in requests, a last line with no newline, and a data folder among other files or inside another.
