// These tests run the real main on a simulated network, disk and clock.
import tasks
import server/scenarios {
  checkpoint, close, power_loss, send_sigterm, set_disk_fault, start, write_bytes,
}
import ./paged { rows_per_page }

with scenarios

pub fn with_server(scenario: fn()) {
  scenarios.run(
    main,
    settings: ["--listen", "127.0.0.1:8090", "TOKENS=ann:{token("ann")},bob:{token("bob")}"],
    scenario,
  )
}

fn token(researcher: Str) -> Text { "{researcher}-0123456789abcdef" }

// Sends a request on the named connection, which stays open, and returns the reply's lines.
pub fn send(connection: Str, request: Str) -> List<Text> {
  write_bytes(connection, "{request}\n", 10s).bytes().utf8_lossy().lines().map(line => Text(line))
}

// Opens a connection for a researcher. Its name is theirs, with a suffix if they have several.
pub fn sign_in(connection: Str) {
  expect send(connection, "AUTH {token(connection.cut('-').0)}") == ["OK"]
}

// Sends a request with rows after it.
fn send_rows(connection: Str, request: Str, rows: [Str]) -> List<Text> {
  send(connection, "{request}\n{rows.join("\n")}\nEND")
}

pub fn load(connection: Str, name_and_genome: Str, rows: [Str]) {
  expect send_rows(connection, "LOAD {name_and_genome}", rows) == ["OK {rows.size}"]
}

fn align(connection: Str, name_and_genomes: Str, rows: [Str]) {
  expect send_rows(connection, "ALIGN {name_and_genomes}", rows) == ["OK {rows.size}"]
}

// Opens a cursor, and returns its number.
fn open(connection: Str, query: Str) -> Text {
  [reply] = send(connection, query) else panic("expected one line")
  reply.strip_prefix("OK ") else panic("the query was refused")
}

// Runs a query, and returns all of its rows.
pub fn result_of(connection: Str, query: Str) -> List<Text> {
  lines = send(connection, "FETCH {open(connection, query)}")
  rows = lines.filter_map(line => line.strip_prefix("ROW ").map(row => Text(row)))
  expect lines[rows.size..] == ["OK {rows.size} done"]
  rows
}

// Sends a request after which the server has to hang up, and returns all that it replied.
fn last_words(connection: Str, request: Str) -> Text {
  reply = write_bytes(connection, "{request}\n", 10s)
  expect reply.is_closed()
  reply.bytes().utf8_lossy()
}

const name_taken = "ERR exists that name is taken"

// ## Connections

test "nothing is run for a client without a valid token" {
  with_server(() => {
    request = "LOAD t hg38\nchr1 0 5\nEND"
    expect last_words("first", request) == "ERR auth send AUTH TOKEN first\n"
    expect last_words("second", "AUTH ann\n{request}") == "ERR auth that token isn't valid\n"
    expect last_words("third", "") == "ERR auth send AUTH TOKEN first\n"
  })
}

test "QUIT, an unknown command and an overlong line each end the connection" {
  with_server(() => {
    for connection in ["ann-1", "ann-2", "ann-3"] { sign_in(connection) }
    expect last_words("ann-1", "QUIT\nQUIT") == "OK\n"
    expect last_words("ann-2", "LAOD t hg38\nQUIT") == "ERR unknown there's no such command\n"
    expect last_words("ann-3", "x".repeat(4_097)) == "ERR long a line is at most 4096 bytes\n"
  })
}

test "a researcher can leave blank lines between requests, and think for most of an hour" {
  with_server(() => {
    sign_in("ann")
    expect send("ann", "\nLIST\r\n \nLIST") == ["OK 0", "OK 0"]
    scenarios.wait(55m)
    expect send("ann", "LIST") == ["OK 0"]
  })
}

test "a shutdown doesn't wait for an idle client" {
  with_server(() => {
    sign_in("ann")
    since = checkpoint()
    send_sigterm()
    expect since.exit_codes() == [0]
    expect checkpoint().at - since.at < 1000
  })
}

// ## Loading

test "a track's name is taken for its owner alone, even after a power failure" {
  with_server(() => {
    sign_in("ann")
    expect send_rows("ann", "LOAD t hg38", ["# peaks", "", "\t# a", " \t", "chr1 0 5"]) == ["OK 1"]

    power_loss()
    start([])
    for connection in ["ann-again", "bob"] { sign_in(connection) }
    expect send_rows("ann-again", "LOAD t hg38", []) == [name_taken]
    load("bob", "t hg19", [])
  })
}

test "a load that's refused saves nothing, and none of its rows is run as a command" {
  with_server(() => {
    sign_in("ann")
    expect send_rows("ann", "LOAD t hg38", ["chr1 0 5", "# peaks", "chr1 9 9", "QUIT"])
      == ["ERR row line 3: the end has to be after the start"]
    expect send_rows("ann", "LOAD t", ["QUIT"]) == ["ERR usage LOAD NAME GENOME"]
    expect send_rows("ann", "LOAD bob/t hg38", ["QUIT"])
      == ["ERR name a name is 1 to 64 letters, digits, dots, dashes and underscores"]
    load("ann", "t hg38", [])
  })
}

test "a bad row's line is counted through a long load, and the connection goes on" {
  with_server(() => {
    sign_in("ann")
    filler = each("chr1 0 5", "", "#".repeat(4_096))
    count = if filler.size > 100 { 20 } else { 10_000 }
    rows = List.filled(count, filler) + ["chr1 9 9"] + List.filled(count, filler)
    expect send_rows("ann", "LOAD t hg38", rows.map(row => row[..]))
      == ["ERR row line {count + 1}: the end has to be after the start"]
    expect send("ann", "LIST") == ["OK 0"]
  })
}

test "a row with an empty column is refused, and its other columns aren't moved up" {
  with_server(() => {
    sign_in("ann")
    row = each("chr1\t100\t200\t\t+", "\t100\t200\t300", "chr1\t\t200\t300\t+")
    expect send_rows("ann", "LOAD t hg38", ["chr1\t0\t5\tg\t+", row])
      == ["ERR row line 2: a column is empty (write . for a missing name)"]
  })
}

test "a tab-separated feature with a space inside a column is refused" {
  with_server(() => {
    sign_in("ann")
    problem = "a column between tabs has to be one word"
    expect send_rows("ann", "LOAD a hg19", ["chr1\t0\t5", "scaffold 12\t100\t200"])
      == ["ERR row line 2: {problem}"]
    for row in ["chr1\t100\t200\tgene -", "chr1\t100 200"] {
      expect send_rows("ann", "LOAD a hg19", [row]) == ["ERR row line 1: {problem}"]
    }

    expect send("ann", "LIST") == ["OK 0"]
  })
}

test "spaces are harmless around a column, in a comment, and in a row with no tab between fields" {
  with_server(() => {
    sign_in("ann")
    rows = [
      "#chrom\tstart\tend of it",
      "chr1 \t 10\t20\tg \t+",
      "chr1 30 40 gene -",
      "chr1 50 60\t",
    ]
    expect send_rows("ann", "LOAD a hg19", rows) == ["OK 3"]
    expect result_of("ann", "SCAN a") == ["chr1 10 20 g +", "chr1 30 40 gene -", "chr1 50 60 . ."]
  })
}

test "the rows of ALIGN and CHAIN may mix tabs and spaces" {
  with_server(() => {
    sign_in("ann")
    align("ann", "al hg19 hg38", ["chr1 0 100\tchr1 0 100\t+"])
    lines = ["chain 1 chr1 1000 + 0 110 chr1 1000 + 0 120 1", "50\t10 20", "50"]
    expect send_rows("ann", "CHAIN ch hg19 hg38", lines) == ["OK 2"]
  })
}

test "a load that's cut off saves nothing" {
  with_server(() => {
    for connection in ["ann-1", "ann-2"] { sign_in(connection) }
    expect send("ann-1", "LOAD t hg38\nchr1 0 5") == []
    close("ann-1")
    load("ann-2", "t hg38", [])
  })
}

test "a stalled load holds up its owner's next one, and nobody else's" {
  with_server(() => {
    for connection in ["ann-1", "ann-2", "bob"] { sign_in(connection) }
    expect send("ann-1", "LOAD t hg38\nchr1 0 5") == []
    expect send_rows("ann-2", "LOAD u hg38", []) == []
    load("bob", "t hg38", [])

    expect send("ann-1", "END") == ["OK 1"]
    expect write_bytes("ann-2", "", 1s).bytes() == "OK 0\n"
  })
}

test "when two connections load the same name at once, one of them gets it" {
  with_server(() => {
    connections = ["ann-1", "ann-2"]
    for connection in connections { sign_in(connection) }
    replies = simulate(only: [], () => {
      tasks.map(connections, connection => send_rows(connection, "LOAD t hg38", ["chr1 0 5"]))
    })

    expect replies.sorted() == [[name_taken], ["OK 1"]]
  })
}

// ## Listing and dropping

test "a researcher lists and drops only their own tracks" {
  with_server(() => {
    for connection in ["ann", "bob"] { sign_in(connection) }
    load("ann", "peaks hg38", ["chr1 0 5", "chr2 0 5"])
    load("ann", "genes hg19", ["chr1 0 5"])

    expect send("bob", "LIST") == ["OK 0"]
    expect send("bob", "DROP peaks") == ["ERR missing there's nothing named peaks"]
    expect send("ann", "LIST")
      == ["ROW genes track hg19 1 ann", "ROW peaks track hg38 2 ann", "OK 2"]

    expect send("ann", "DROP peaks") == ["OK"]
    expect send("ann", "LIST") == ["ROW genes track hg19 1 ann", "OK 1"]
    load("ann", "peaks hg19", [])
  })
}

// ## Cursors

const no_cursor = "ERR cursor this connection has no such cursor"

test "a cursor gives a track's features in order, as many at a time as are asked for" {
  with_server(() => {
    sign_in("ann")
    load("ann", "t hg38", ["chr2 0 5", "chr1 10 20 z -", "chr1 9 30 b", "chr1 10 20 a +"])
    expect send("ann", "SCAN t") == ["OK 1"]
    expect send("ann", "FETCH 1 1") == ["ROW chr1 9 30 b .", "OK 1 more"]
    expect send("ann", "FETCH 1 0") == ["ERR count a count is a whole number from 1 up"]
    expect send("ann", "FETCH 1 3")
      == ["ROW chr1 10 20 z -", "ROW chr1 10 20 a +", "ROW chr2 0 5 . .", "OK 3 done"]
    expect send("ann", "FETCH 1") == ["OK 0 done"]
    expect send("ann", "CLOSE 1") == ["OK"]
    expect send("ann", "FETCH 1") == [no_cursor]
    expect send("ann", "CLOSE 1") == [no_cursor]
  })
}

test "features that start together come in order of end" {
  with_server(() => {
    sign_in("ann")
    load("ann", "t hg38", ["c 5 100 a", "c 5 9 c", "c 5 20 b"])
    expect result_of("ann", "SCAN t") == ["c 5 9 c .", "c 5 20 b .", "c 5 100 a ."]
  })
}

test "nobody can read another researcher's track or cursor" {
  with_server(() => {
    for connection in ["ann", "bob"] { sign_in(connection) }
    load("ann", "t hg38", ["chr1 0 5"])
    cursor = open("ann", "SCAN t")
    expect send("bob", "SCAN t") == ["ERR missing there's nothing named t"]
    expect send("bob", "FETCH {cursor}") == [no_cursor]
  })
}

test "a cursor keeps reading the track that it was opened on, though that's been replaced" {
  with_server(() => {
    sign_in("ann")
    load("ann", "t hg38", ["chr1 0 5 old"])
    cursor = open("ann", "SCAN t")
    expect send("ann", "DROP t") == ["OK"]
    load("ann", "t hg19", ["chr1 0 5 new"])
    expect send("ann", "FETCH {cursor}") == ["ROW chr1 0 5 old .", "OK 1 done"]
    expect result_of("ann", "SCAN t") == ["chr1 0 5 new ."]
  })
}

test "a connection may have 32 open cursors" {
  with_server(() => {
    sign_in("ann")
    load("ann", "t hg38", [])
    for _ in 0..32 { _ = open("ann", "SCAN t") }
    expect send("ann", "SCAN t") == ["ERR cursors a connection may have 32 open cursors"]
    expect send("ann", "CLOSE 7\nSCAN t") == ["OK", "OK 33"]
  })
}

test "a track of several pages reads back whole after a restart" {
  with_server(() => {
    rows = List.filled_by(2_500, n => "c {n} {n + 1} . .")
    sign_in("ann")
    load("ann", "t hg38", rows.reversed())

    power_loss()
    start([])
    sign_in("ann-again")
    expect result_of("ann-again", "SCAN t") == rows
  })
}

test "no row is lost or repeated where a fetch ends, even partway through a feature's rows" {
  with_server(() => {
    size = 2 * rows_per_page + 1
    sign_in("ann")
    tiles = List.filled_by(size, n => "c {3 * n} {3 * n + 3}")
    middles = List.filled_by(size, n => "c {3 * n + 1} {3 * n + 2}")
    load("ann", "t hg38", tiles)
    load("ann", "mask hg38", middles)
    var expected = List<Text>()
    for start in 0..3 * size by 3 {
      for left in [start, start + 2] {
        expected.push("ROW c {start} {start + 3} . . {left} {left + 1}")
      }
    }

    // Each feature has two rows, so these stop just before a page's end, at it, and just after.
    cursor = open("ann", "SUBTRACT t mask")
    var done = 0
    for count in [2 * rows_per_page - 1, 1, 1, 2 * rows_per_page] {
      expect send("ann", "FETCH {cursor} {count}")
        == expected[done..done + count] + ["OK {count} more"]
      done += count
    }

    expect send("ann", "FETCH {cursor} 2") == [expected[done], "OK 1 done"]
  })
}

// ## Queries

test "OVERLAP pairs the features that share a position, and not those that only touch" {
  with_server(() => {
    sign_in("ann")
    load("ann", "genes hg38", ["chr1 10 20 g +", "chr2 10 20 h -", "chr3 10 20 i +"])
    load("ann", "peaks hg38", [
      "chr1 0 10 touches",
      "chr1 20 30 touches",
      "chr1 0 11 left",
      "chr1 19 30 right -",
      "chr10 10 20 elsewhere",
      "chr2 0 99 around",
    ])

    expect result_of("ann", "OVERLAP genes peaks") == [
      "chr1 10 20 g + chr1 0 11 left . 1",
      "chr1 10 20 g + chr1 19 30 right - 1",
      "chr2 10 20 h - chr2 0 99 around . 10",
    ]
  })
}

test "SUBTRACT leaves the parts of each feature that the other track doesn't cover" {
  with_server(() => {
    sign_in("ann")
    load("ann", "genes hg38", [
      "chr1 0 100 cut +",
      "chr1 12 28 gone",
      "chr1 30 50 touched",
      "chr2 0 1000000000000 alone",
    ])
    load("ann", "mask hg38", ["chr1 10 20", "chr1 20 30", "chr1 50 90", "chr1 60 70"])

    expect result_of("ann", "SUBTRACT genes mask") == [
      "chr1 0 100 cut + 0 10",
      "chr1 0 100 cut + 30 50",
      "chr1 0 100 cut + 90 100",
      "chr1 30 50 touched . 30 50",
      "chr2 0 1000000000000 alone . 0 1000000000000",
    ]
  })
}

test "UPSTREAM looks to the side that each gene's strand says, and reports every tie" {
  with_server(() => {
    sign_in("ann")
    load("ann", "genes hg38", [
      "chr1 50 60 forward +",
      "chr1 50 60 backward -",
      "chr1 50 60 unknown",
      "chr2 50 60 alone +",
    ])
    load("ann", "peaks hg38", [
      "chr1 0 45 long",
      "chr1 20 30 far",
      "chr1 40 45 short -",
      "chr1 48 62 overlaps",
      "chr1 60 70 touches",
      "chr1 61 62 beyond",
      "chr2 70 80 downstream",
    ])

    expect result_of("ann", "UPSTREAM genes peaks") == [
      "chr1 50 60 forward + nearest chr1 0 45 long . 5",
      "chr1 50 60 forward + nearest chr1 40 45 short - 5",
      "chr1 50 60 backward - nearest chr1 60 70 touches . 0",
      "chr1 50 60 unknown . unstranded",
      "chr2 50 60 alone + none",
    ]
  })
}

test "tracks on different genome versions aren't compared" {
  with_server(() => {
    sign_in("ann")
    load("ann", "genes hg38", ["chr1 10 20"])
    load("ann", "peaks hg19", ["chr1 10 20"])
    for verb in ["OVERLAP", "SUBTRACT", "UPSTREAM"] {
      expect send("ann", "{verb} genes peaks") == ["ERR genome hg38 isn't hg19, so translate first"]
    }
  })
}

// ## Translation

test "an alignment is kept like a track, but can't stand in for one" {
  with_server(() => {
    sign_in("ann")
    align("ann", "lift hg19 hg38", ["chr1 0 5 chr1 10 15 +"])
    expect send("ann", "LIST") == ["ROW lift alignment hg19 hg38 1 ann", "OK 1"]
    expect send("ann", "SCAN lift") == ["ERR kind lift isn't a track"]
    expect send_rows("ann", "LOAD lift hg19", []) == [name_taken]
    expect send_rows("ann", "ALIGN loop hg19 hg19", ["chr1 0 5 chr1 10 15 +"])
      == ["ERR genome an alignment goes between two different versions"]
    expect send("ann", "DROP lift\nLIST") == ["OK", "OK 0"]
  })
}

// Has a forward block, a gap, a reversed block, and a stretch that's in two places.
fn load_translation_example(connection: Str) {
  load(connection, "genes hg19", [
    "chr1 90 420 split +",
    "chr1 310 320 plain",
    "chrUn 0 7 absent -",
  ])
  align(connection, "lift hg19 hg38", [
    "chr1 100 200 chr1 1100 1200 +",
    "chr1 300 400 chr7 500 600 -",
    "chr1 380 410 chr9 0 30 +",
  ])
}

test "TRANSLATE reports every piece of each feature, and turns reversed ones around" {
  with_server(() => {
    sign_in("ann")
    load_translation_example("ann")
    expect result_of("ann", "TRANSLATE genes lift") == [
      "chr1 90 420 split + 1/7 90 100 lost",
      "chr1 90 420 split + 2/7 100 200 mapped chr1 1100 1200 split + forward",
      "chr1 90 420 split + 3/7 200 300 lost",
      "chr1 90 420 split + 4/7 300 380 mapped chr7 520 600 split - reversed",
      "chr1 90 420 split + 5/7 380 400 ambiguous",
      "chr1 90 420 split + 6/7 400 410 mapped chr9 20 30 split + forward",
      "chr1 90 420 split + 7/7 410 420 lost",
      "chr1 310 320 plain . 1/1 310 320 mapped chr7 580 590 plain . reversed",
      "chrUn 0 7 absent - 1/1 0 7 lost",
    ]
  })
}

test "a track is only translated by an alignment from its own version" {
  with_server(() => {
    sign_in("ann")
    load("ann", "genes hg38", ["chr1 0 5"])
    align("ann", "lift hg19 hg38", ["chr1 0 5 chr1 10 15 +"])
    expect send("ann", "TRANSLATE genes lift")
      == ["ERR genome the track is on hg38, but the alignment is from hg19"]
    expect send("ann", "TRANSLATE genes genes") == ["ERR kind genes isn't an alignment"]
  })
}

// ## Chain files

const chain_file = """
  chain 900 chr1 10000 + 100 400 chr1 20000 + 1100 1410 1
  100 10 20
  190

  chain 500 chr1 10000 + 400 600 chr7 1000 - 300 495 2
  50 5 0
  145
  """

test "a chain file translates just as its blocks do, with spaces or with tabs" {
  with_server(() => {
    sign_in("ann")
    file = chain_file.replace(" ", each(" ", "\t"))
    expect send_rows("ann", "CHAIN over hg19 hg38", [file]) == ["OK 4"]
    expect send("ann", "LIST") == ["ROW over alignment hg19 hg38 4 ann", "OK 1"]

    align("ann", "plain hg19 hg38", [
      "chr1 100 200 chr1 1100 1200 +",
      "chr1 210 400 chr1 1220 1410 +",
      "chr1 400 450 chr7 650 700 -",
      "chr1 455 600 chr7 505 650 -",
    ])
    load("ann", "all hg19", ["chr1 0 10000"])
    expect result_of("ann", "TRANSLATE all over") == result_of("ann", "TRANSLATE all plain")
  })
}

test "a bad chain file gets one reply, with the line that's at fault, and saves nothing" {
  with_server(() => {
    sign_in("ann")
    (was, now, problem) = each(
      ("145", "144", "5: the chain's lengths and gaps don't add up to both its ends"),
      ("\n145", "", "5: the chain has no last line, with just a LENGTH"),
      ("\n190", "", "1: the chain has no last line, with just a LENGTH"),
      ("chr7 1000", "chr7 494", "5: the chain ends beyond its chromosome's size"),
      ("100 10 20", "100 10", "2: expected LENGTH GAP NEW_GAP, or on a chain's last line, LENGTH"),
    )

    expect send_rows("ann", "CHAIN bad hg19 hg38", [chain_file.replace(was, now)])
      == ["ERR row line {problem}"]
    expect send("ann", "LIST") == ["OK 0"]
  })
}

test "CHAIN skips comments, counts only blocks, and is refused as ALIGN is" {
  with_server(() => {
    sign_in("ann")
    lines = ["##matrix", "chain 0 a 9 + 0 7 b 9 + 0 8\r", "0 2 0", "", "# c", "5 0 3", "0"]
    expect send_rows("ann", "CHAIN c hg19 hg38", lines) == ["OK 1"]
    expect send_rows("ann", "CHAIN none hg19 hg38", []) == ["OK 0"]
    expect send_rows("ann", "CHAIN c hg19 hg38", lines) == [name_taken]
    expect send_rows("ann", "CHAIN d hg19", lines) == ["ERR usage CHAIN NAME FROM TO"]
    expect send_rows("ann", "CHAIN d hg19 hg19", lines)
      == ["ERR genome an alignment goes between two different versions"]
  })
}

// ## Lifting

const lift_rows: List<Text> = [
  "chr1 150 350 a + 190 0 0 10 lifted chr1 1150 1360 a + forward",
  "chr1 151 350 b + 189 0 0 10 partial",
  "chr1 300 500 c + 100 95 0 5 split",
  "chr1 390 410 d - 10 10 0 0 split",
  "chr1 398 600 e + 195 2 0 5 lifted chr7 505 700 e - reversed",
  "chr2 0 10 f . 0 0 0 10 unmapped",
]

// The feature that begins each row.
fn features_of(rows: [Text]) -> List<Text> { rows.map(row => row.words().list()[..5].join(" ")) }

fn load_lift_example(connection: Str) {
  expect send_rows(connection, "CHAIN over hg19 hg38", [chain_file]) == ["OK 4"]
  load(connection, "genes hg19", features_of(lift_rows))
}

test "LIFT carries each gene over whole, or says why not, by the share that it's given" {
  with_server(() => {
    sign_in("ann")
    load_lift_example("ann")
    expect result_of("ann", "LIFT genes over") == lift_rows

    var at_half = lift_rows
    at_half[1] = "chr1 151 350 b + 189 0 0 10 lifted chr1 1151 1360 b + forward"
    at_half[2] = "chr1 300 500 c + 100 95 0 5 lifted chr1 1310 1410 c + forward"
    expect result_of("ann", "LIFT genes over 50") == at_half
  })
}

test "LIFT rejects a feature that's out of order, or over twice as long" {
  with_server(() => {
    sign_in("ann")
    align("ann", "odd hg19 hg38", [
      "c 0 10 c 110 120 +",
      "c 10 20 c 100 110 +",
      "c 20 30 c 200 210 +",
      "c 30 40 c 230 240 +",
      "c 40 50 c 261 271 +",
      "c 50 70 c 300 320 +",
      "c 55 56 k 0 1 +",
    ])

    rows: List<Text> = [
      "c 0 20 p . 20 0 0 0 shuffled",
      "c 20 40 q . 20 0 0 0 lifted c 200 240 q . forward",
      "c 30 50 r . 20 0 0 0 stretched",
      "c 50 70 s . 19 0 1 0 lifted c 300 320 s . forward",
      "c 55 56 u . 0 0 1 0 unmapped",
    ]
    load("ann", "t hg19", features_of(rows))
    expect result_of("ann", "LIFT t odd") == rows
  })
}

test "shares aren't rounded, even of the longest feature" {
  with_server(() => {
    sign_in("ann")
    align("ann", "most hg19 hg38", ["c 1 1000000000000 d 0 999999999999 -"])
    load("ann", "t hg19", ["c 0 1000000000000"])
    counted = "c 0 1000000000000 . . 999999999999 0 0 1"
    expect result_of("ann", "LIFT t most 100") == ["{counted} partial"]
    expect result_of("ann", "LIFT t most 99") == ["{counted} lifted d 0 999999999999 . . reversed"]
  })
}

test "LIFT is refused wherever TRANSLATE is, and for a bad share" {
  with_server(() => {
    sign_in("ann")
    load_lift_example("ann")
    load("ann", "genes38 hg38", [])
    for share in ["0", "101", "0.95", "-5", "95%", "95 95"] {
      expect send("ann", "LIFT genes over {share}") == ["ERR usage LIFT TRACK ALIGNMENT [PERCENT]"]
    }

    expect send("ann", "LIFT genes38 over")
      == ["ERR genome the track is on hg38, but the alignment is from hg19"]
    expect send("ann", "LIFT genes genes") == ["ERR kind genes isn't an alignment"]
    for names in ["over over", "over none", "none genes", "genes a/b"] {
      expect send("ann", "LIFT {names}") == send("ann", "TRANSLATE {names}")
    }
  })
}

test "a colleague can lift once the genes and the chain file are shared, even after a restart" {
  with_server(() => {
    for connection in ["ann", "bob"] { sign_in(connection) }
    load_lift_example("ann")
    expect send("bob", "LIFT genes over") == ["ERR missing there's nothing named genes"]
    expect send("ann", "COMMIT genes lab/genes\nCOMMIT over lab/over") == ["OK", "OK"]

    power_loss()
    start([])
    sign_in("bob-again")
    expect result_of("bob-again", "LIFT lab/genes lab/over") == lift_rows
  })
}

// ## Saving results

test "a saved translation is on the new version, and says how many positions it left out" {
  with_server(() => {
    sign_in("ann")
    load_translation_example("ann")
    load("ann", "peaks hg38", ["chr7 590 700 p"])
    cursor = open("ann", "TRANSLATE genes lift")
    expect send("ann", "SAVE {cursor} lifted") == ["OK 4 mapped=200 ambiguous=20 lost=127"]

    expect result_of("ann", "SCAN lifted") == [
      "chr1 1100 1200 split +",
      "chr7 520 600 split -",
      "chr7 580 590 plain .",
      "chr9 20 30 split +",
    ]
    expect result_of("ann", "OVERLAP lifted peaks") == ["chr7 520 600 split - chr7 590 700 p . 10"]
    expect send("ann", "OVERLAP lifted genes") == ["ERR genome hg38 isn't hg19, so translate first"]
  })
}

test "a lift saves its lifted genes on the new version, and its rejected ones on the old" {
  with_server(() => {
    sign_in("ann")
    load_lift_example("ann")
    expect send("ann", "LIFT genes over\nSAVE 1 genes38") == ["OK 1", "OK 2 lifted=2 rejected=4"]
    expect send("ann", "SAVE 1 failed rejected") == ["OK 4 lifted=2 rejected=4"]
    expect send("ann", "LIST")[..3] == [
      "ROW failed track hg19 4 ann",
      "ROW genes track hg19 6 ann",
      "ROW genes38 track hg38 2 ann",
    ]
    expect result_of("ann", "SCAN genes38") == ["chr1 1150 1360 a +", "chr7 505 700 e -"]
    expect result_of("ann", "SCAN failed")
      == ["chr1 151 350 b +", "chr1 300 500 c +", "chr1 390 410 d -", "chr2 0 10 f ."]
    expect send("ann", "OVERLAP genes38 failed")
      == ["ERR genome hg38 isn't hg19, so translate first"]

    // The rejected ones can be tried again.
    expect send("ann", "SAVE {open("ann", "LIFT failed over 50")} more")
      == ["OK 2 lifted=2 rejected=2"]
  })
}

test "only a lift has rejected features, and saving them follows the usual rules" {
  with_server(() => {
    sign_in("ann")
    load_lift_example("ann")
    expect send("ann", "LIFT genes over\nFETCH 1 5").last() == "OK 5 more"
    for query in ["SCAN genes", "UPSTREAM genes genes", "TRANSLATE genes over"] {
      expect send("ann", "SAVE {open("ann", query)} x rejected")
        == ["ERR usage only a LIFT has rejected features"]
    }

    expect send("ann", "SAVE 1 x lifted") == ["ERR usage SAVE CURSOR NAME [rejected]"]
    expect send("ann", "SAVE 9 x rejected") == [no_cursor]
    expect send("ann", "SAVE 1 genes rejected") == [name_taken]
    expect send("ann", "SAVE 1 x rejected") == ["OK 4 lifted=2 rejected=4"]
    expect send("ann", "SAVE 1 rejected") == ["OK 2 lifted=2 rejected=4"]  // It's a name here.
    expect send("ann", "FETCH 1") == ["ROW {lift_rows[5]}", "OK 1 done"]
  })
}

test "each kind of query saves the stretches that it found" {
  with_server(() => {
    sign_in("ann")
    load("ann", "genes hg38", ["chr1 10 20 g +", "chr2 0 5 h +"])
    load("ann", "peaks hg38", ["chr1 0 5 p", "chr1 15 30 q"])
    for verb in ["OVERLAP", "SUBTRACT", "UPSTREAM"] {
      _ = send("ann", "SAVE {open("ann", "{verb} genes peaks")} {verb.lower_ascii()}")
    }

    expect result_of("ann", "SCAN overlap") == ["chr1 15 20 g +"]
    expect result_of("ann", "SCAN subtract") == ["chr1 10 15 g +", "chr2 0 5 h +"]
    expect result_of("ann", "SCAN upstream") == ["chr1 0 5 p ."]
  })
}

test "a saved result is on its own tracks' version, and is only compared with others on that" {
  with_server(() => {
    sign_in("ann")
    for genome in ["hg19", "hg38"] { load("ann", "{genome} {genome}", ["chr1 10 20 g +"]) }
    load("ann", "peaks hg19", ["chr1 0 5 p", "chr1 15 30 q"])
    queries = ["SCAN hg19", "OVERLAP hg19 peaks", "SUBTRACT hg19 peaks", "UPSTREAM hg19 peaks"]
    for at, query in queries {
      expect send("ann", "SAVE {open("ann", query)} result{at}") == ["OK 1"]
    }

    power_loss()
    start([])
    sign_in("ann-again")
    for at in 0..queries.size {
      expect send("ann-again", "LIST").has("ROW result{at} track hg19 1 ann")
      _ = open("ann-again", "OVERLAP result{at} hg19")
      expect send("ann-again", "OVERLAP result{at} hg38")
        == ["ERR genome hg19 isn't hg38, so translate first"]
    }
  })
}

test "a result is saved on the version that its cursor read, though that name has been reused" {
  with_server(() => {
    sign_in("ann")
    load("ann", "t hg19", ["chr1 0 5"])
    cursor = open("ann", "OVERLAP t t")
    expect send("ann", "DROP t") == ["OK"]
    load("ann", "t hg38", [])
    expect send("ann", "SAVE {cursor} u\nLIST")
      == ["OK 1", "ROW t track hg38 0 ann", "ROW u track hg19 1 ann", "OK 2"]
  })
}

test "SAVE keeps the rows that were already fetched too, and doesn't move the cursor" {
  with_server(() => {
    sign_in("ann")
    load("ann", "t hg38", ["chr1 0 5", "chr2 0 5"])
    expect send("ann", "SCAN t\nFETCH 1 1") == ["OK 1", "ROW chr1 0 5 . .", "OK 1 more"]
    expect send("ann", "SAVE 1 t") == [name_taken]
    expect send("ann", "SAVE 2 u") == [no_cursor]
    expect send("ann", "SAVE 1 u") == ["OK 2"]
    expect send("ann", "FETCH 1") == ["ROW chr2 0 5 . .", "OK 1 done"]
  })
}

// ## Pooling

fn load_replicates(connection: Str) {
  load(connection, "rep1 hg38", ["chr1 100 200 a +", "chr2 5 10 b"])
  load(connection, "rep2 hg38", ["chr1 100 200 c -", "chr1 50 100 d", "chr10 0 5 e"])
}

const pooled_replicates: List<Text> = [
  "chr1 50 100 d .", "chr1 100 200 a +", "chr1 100 200 c -", "chr10 0 5 e .", "chr2 5 10 b .",
]

// The names of a track's features, in order.
fn names_in(connection: Str, track: Str) -> Text {
  result_of(connection, "SCAN {track}").map(row => Text(row.words().list()[3])).join(" ")
}

test "POOL saves its tracks' features as one track, opens no cursor and changes nothing else" {
  with_server(() => {
    sign_in("ann")
    load_replicates("ann")
    expect send("ann", "POOL both rep1 rep2") == ["OK 5"]
    expect send("ann", "LIST") == [
      "ROW both track hg38 5 ann",
      "ROW rep1 track hg38 2 ann",
      "ROW rep2 track hg38 3 ann",
      "OK 3",
    ]
    expect send("ann", "SCAN both") == ["OK 1"]
    expect send("ann", "FETCH 1") == pooled_replicates.map(row => "ROW {row}") + ["OK 5 done"]
    expect names_in("ann", "rep1") == "a b" and names_in("ann", "rep2") == "d c e"
  })
}

test "POOL takes a track each time that it's listed, in that order, and it may be empty" {
  with_server(() => {
    sign_in("ann")
    load_replicates("ann")
    expect send("ann", "POOL three rep2 rep1 rep2") == ["OK 8"]
    expect names_in("ann", "three") == "d d c a c e e b"

    load("ann", "empty hg38", [])
    expect send("ann", "POOL copy empty rep1\nPOOL nothing empty empty") == ["OK 2", "OK 0"]
    expect names_in("ann", "copy") == "a b" and names_in("ann", "nothing") == ""
  })
}

test "genes that were lifted in two tries are pooled on the new version" {
  with_server(() => {
    sign_in("ann")
    align("ann", "over hg19 hg38", ["chr1 0 100 chr1 1000 1100 +"])
    load("ann", "genes hg19", ["chr1 10 20 g +", "chr1 60 110 h -"])
    _ = send("ann", "LIFT genes over\nSAVE 1 first\nSAVE 1 failed rejected")
    _ = send("ann", "LIFT failed over 80\nSAVE 2 second")
    expect send("ann", "POOL genes38 first second") == ["OK 2"]
    expect send("ann", "LIST").has("ROW genes38 track hg38 2 ann")
    expect result_of("ann", "SCAN genes38") == ["chr1 1010 1020 g +", "chr1 1060 1100 h -"]

    // The rejected gene is still on hg19.
    expect send("ann", "POOL x first failed") == ["ERR genome hg38 isn't hg19, so translate first"]
  })
}

test "POOL never puts a feature on another version, but an empty track has none to mislabel" {
  with_server(() => {
    sign_in("ann")
    load_replicates("ann")
    load("ann", "old hg19", ["chr1 0 5"])
    load("ann", "empty hg19", [])
    expect send("ann", "POOL x rep1 rep2 old") == ["ERR genome hg38 isn't hg19, so translate first"]
    for tracks in ["old rep1", "empty rep1", "old empty rep1"] {
      expect send("ann", "POOL x {tracks}") == ["ERR genome hg19 isn't hg38, so translate first"]
    }

    expect send("ann", "POOL x rep1 empty rep2") == ["OK 5"]
    expect send("ann", "LIST").has("ROW x track hg38 5 ann")
  })
}

test "a POOL that's refused changes nothing" {
  with_server(() => {
    sign_in("ann")
    load_replicates("ann")
    load("ann", "genes hg19", ["chr1 10 20 g +"])
    align("ann", "over hg19 hg38", ["chr1 0 100 chr1 1000 1100 +"])
    before = send("ann", "LIST")
    for request in ["POOL", "POOL x", "POOL x rep1"] {
      expect send("ann", request) == ["ERR usage POOL NAME TRACK TRACK..."]
    }

    expect send("ann", "POOL x rep1 rep2 absent") == ["ERR missing there's nothing named absent"]
    expect send("ann", "POOL x genes over") == ["ERR kind over isn't a track"]
    expect send("ann", "POOL rep1 rep1 rep2") == [name_taken]
    for request in ["POOL lab/x rep1 rep2", "POOL x rep1 bob/rep2"] {
      expect send("ann", request)
        == ["ERR name a name is 1 to 64 letters, digits, dots, dashes and underscores"]
    }

    expect send("ann", "LIST") == before
  })
}

test "a pool may take shared tracks, and outlives those that it was made of" {
  with_server(() => {
    for connection in ["ann", "bob"] { sign_in(connection) }
    load_replicates("ann")
    expect send("ann", "POOL both rep1 rep2\nCOMMIT rep1 lab/rep1") == ["OK 5", "OK"]
    load("bob", "mine hg38", ["chr1 150 160 m"])
    expect send("bob", "POOL ours mine lab/rep1") == ["OK 3"]
    expect send("bob", "POOL x mine rep2") == ["ERR missing there's nothing named rep2"]
    expect send("ann", "DROP lab/rep1\nDROP rep1") == ["OK", "OK"]

    power_loss()
    start([])
    for connection in ["ann-again", "bob-again"] { sign_in(connection) }
    expect names_in("bob-again", "ours") == "a m b"
    expect result_of("ann-again", "SCAN both") == pooled_replicates
  })
}

test "a pool counts toward its owner's quota" {
  with_server(() => {
    sign_in("ann")
    load("ann", "t hg38", ["chr1 0 5"])
    for number in 1..1_000 { expect send("ann", "POOL p{number} t t") == ["OK 2"] }
    expect send("ann", "POOL x t t") == ["ERR quota a researcher may keep 1000 names"]
  })
}

// There are few places, so that features often tie.
data Spot { is_on_chr2: Bool, starts_later: Bool, ends_later: Bool }

fn Spot.row(self, name: Str) -> Text {
  chromosome = if @is_on_chr2 { "chr2" } else { "chr10" }
  "{chromosome} {if @starts_later { 10 } else { 9 }} {if @ends_later { 100 } else { 20 }} {name} -"
}

type Tracks = List<List<Spot>> where 2 <= it.size <= 5

test "POOL gives what fetching its tracks and loading all their rows does" (tracks: Tracks) {
  with_server(() => {
    sign_in("ann")
    var listed = "", fetched = List<Text>()
    for number, spots in tracks {
      // The names fall, so that sorting by name would be noticed.
      rows = List.filled_by(spots.size, at => spots[at].row("{9 - number}.{spots.size - at}"))
      load("ann", "t{9 - number} hg38", rows)
      listed.add(" t{9 - number}")
      fetched += result_of("ann", "SCAN t{9 - number}")
    }

    load("ann", "by_hand hg38", fetched)
    expect send("ann", "POOL pooled{listed}") == ["OK {fetched.size}"]
    expect result_of("ann", "SCAN pooled") == result_of("ann", "SCAN by_hand")
  })
}

test "ties keep their order across the edges of pages" {
  with_server(() => {
    sign_in("ann")
    size = rows_per_page + 1
    for track in ["a", "b"] {
      rows = List.filled_by(size, n => "c 0 5 {track}{size - n}")
      load("ann", "{track} hg38", rows)
    }

    expect send("ann", "POOL x b a b") == ["OK {3 * size}"]
    expect names_in("ann", "x") == ["b", "a", "b"].map(track => names_in("ann", track)).join(" ")
  })
}

test "a pool waits for its owner's turn, and reads its tracks when that comes" {
  with_server(() => {
    for connection in ["ann-1", "ann-2"] { sign_in(connection) }
    expect send("ann-1", "LOAD t hg38\nchr1 0 5") == []
    expect send("ann-2", "POOL x t t") == []

    // A send that gets no reply takes 10 seconds, so this keeps the load going for 5 minutes.
    for _ in 0..30 { expect send("ann-1", "# still here") == [] }
    expect write_bytes("ann-2", "", 1s).bytes() == "ERR busy try again later\n"
    expect send("ann-2", "POOL x t t") == []
    expect send("ann-1", "END") == ["OK 1"]
    expect write_bytes("ann-2", "", 1s).bytes() == "OK 2\n"
  })
}

// ## Sharing

test "the laboratory can use what's committed, and only its author can remove it" {
  with_server(() => {
    for connection in ["ann", "bob"] { sign_in(connection) }
    load("ann", "peaks hg38", ["chr1 12 30 p"])
    align("ann", "lift hg19 hg38", ["chr1 0 5 chr1 10 15 +"])
    load("ann", "secret hg38", [])
    expect send("ann", "COMMIT peaks lab/peaks\nCOMMIT lift lab/lift\nDROP peaks")
      == ["OK", "OK", "OK"]

    load("bob", "peaks hg19", ["chr1 0 5 g"])
    expect send("bob", "LIST") == [
      "ROW peaks track hg19 1 bob",
      "ROW lab/lift alignment hg19 hg38 1 ann",
      "ROW lab/peaks track hg38 1 ann",
      "OK 3",
    ]
    _ = send("bob", "SAVE {open("bob", "TRANSLATE peaks lab/lift")} lifted")
    expect result_of("bob", "OVERLAP lifted lab/peaks") == ["chr1 10 15 g . chr1 12 30 p . 3"]

    expect send("bob", "COMMIT secret lab/x") == ["ERR missing there's nothing named secret"]
    expect send("bob", "COMMIT peaks lab/peaks") == [name_taken]
    expect send("bob", "COMMIT peaks x") == ["ERR usage COMMIT NAME lab/NAME"]
    expect send("bob", "DROP lab/peaks") == ["ERR forbidden someone else committed lab/peaks"]
    expect send("ann", "DROP lab/peaks") == ["OK"]
    expect send("bob", "SCAN lab/peaks") == ["ERR missing there's nothing named lab/peaks"]
  })
}

test "when two researchers commit to one name at once, it holds the track of the one told OK" {
  with_server(() => {
    researchers = ["ann", "bob"]
    for name in researchers {
      sign_in(name)
      load(name, "t hg38", ["chr1 0 5 {name}"])
    }

    replies = simulate(only: [], () => tasks.map(researchers, name => send(name, "COMMIT t lab/t")))
    expect replies.sorted() == [[name_taken], ["OK"]]
    winner = if replies[0] == ["OK"] { "ann" } else { "bob" }
    expect result_of("ann", "SCAN lab/t") == ["chr1 0 5 {winner} ."]
  })
}

// ## Failures

test "a load that the disk has no room for is refused, and works once there's room" {
  with_server(() => {
    sign_in("ann")
    set_disk_fault(:full)
    expect send_rows("ann", "LOAD t hg38", ["chr1 0 5"])
      == ["ERR unsaved the server can't save now, and nothing was changed"]
    expect send("ann", "LIST") == ["OK 0"]

    set_disk_fault(:ok)
    load("ann", "t hg38", ["chr1 0 5"])
  })
}

// These run many times, each with a different fault inside `simulate`: a crash, a power loss, a
// full disk or a failed sync, at each write and sync in turn.
test "whatever fails, a track is saved whole or not at all, and a confirmed one is kept" {
  with_server(() => {
    rows: List<Text> = ["chr1 0 5 a +", "chr2 0 5 b -"]
    sign_in("ann")
    reply = simulate(() => send_rows("ann", "LOAD t hg38", rows))

    sign_in("ann-again")
    if send("ann-again", "LIST") == ["OK 0"] {
      expect reply != ["OK 2"]
      load("ann-again", "t hg38", rows)
    } else {
      expect not reply.any(line => line.starts_with("ERR unsaved"))
    }

    expect result_of("ann-again", "SCAN t") == rows
  })
}

test "whatever fails, a confirmed commit outlives the private track" {
  with_server(() => {
    sign_in("ann")
    load("ann", "t hg38", ["chr1 0 5 a +"])
    was_confirmed = simulate(() => {
      is_committed = send("ann", "COMMIT t lab/t") == ["OK"]
      if is_committed { _ = send("ann", "DROP t") }
      is_committed
    })

    sign_in("ann-again")
    kept = if was_confirmed { "lab/t" } else { "t" }
    expect result_of("ann-again", "SCAN {kept}") == ["chr1 0 5 a +"]
  })
}
