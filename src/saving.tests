// Saves that take several batches, through the real server.
import runtime
import tasks
import server/scenarios { kill, power_loss, set_disk_fault, start, stored_rows, wait, write_bytes }
import ./main { load, result_of, send, sign_in, with_server }
import ./paged { rows_per_page }

with scenarios

// This fills one batch, and part of a page in the next.
const size = pages_per_change * (rows_per_page + 1)
const page_count = pages_per_change + 1

// The ways to make a dataset. Each makes Ann's "big", with `size` rows.
type Way = load | align | chain | save | pool

// Loads what it needs, and returns the request that makes the dataset.
fn Way.prepare(self) -> Text {
  sign_in("ann")
  match self {
    :load => "LOAD big hg38\n{unit_rows(size).join("\n")}\nEND"
    :align => {
      load("ann", "all hg19", ["c 0 {size + 1}"])
      blocks = List.filled_by(size, n => "c {n} {n + 1} d {n} {n + 1} +")
      "ALIGN big hg19 hg38\n{blocks.join("\n")}\nEND"
    }
    :chain => {
      load("ann", "all hg19", ["c 0 {size + 1}"])
      header = "chain 0 c {size} + 0 {size} d {size} + 0 {size}"
      "CHAIN big hg19 hg38\n{header}\n{"1 0 0\n".repeat(size - 1)}1\nEND"
    }
    :save => {
      load("ann", "units hg38", unit_rows(rows_per_page + 1))
      load("ann", "stack hg38", List.filled(pages_per_change, "c 0 {size}"))
      "OVERLAP units stack\nSAVE 1 big"
    }
    :pool => {
      load("ann", "units hg38", unit_rows(rows_per_page + 1))
      "POOL big{" units".repeat(pages_per_change)}"
    }
  }
}

fn unit_rows(count: Int) -> List<Text> { List.filled_by(count, n => "c {n} {n + 1} . .") }

fn Way.expect_every_row(self, connection: Str) {
  match self {
    :load => { expect result_of(connection, "SCAN big") == unit_rows(size) }
    // Each block continues the one before, so any that's missing would split the feature.
    :align | :chain => {
      expect result_of(connection, "TRANSLATE all big") == [
        "c 0 {size + 1} . . 1/2 0 {size} mapped d 0 {size} . . forward",
        "c 0 {size + 1} . . 2/2 {size} {size + 1} lost",
      ]
    }
    :save | :pool => {
      expect result_of(connection, "SCAN big")
        == unit_rows(rows_per_page + 1).flat_map(row => List.filled(pages_per_change, row))
    }
  }
}

fn is_listed(connection: Str) -> Bool {
  send(connection, "LIST").any(line => line.starts_with("ROW big "))
}

test "a crash before, between or after the batches of a save leaves nothing behind" {
  with_server(() => {
    way = each(Way.all)
    request = way.prepare()
    pages_before = stored_rows("pages").size

    // With each change taking a second, the crash can be timed to come just after any of them.
    (changes, pages_written) = each((1, 0), (2, pages_per_change), (3, page_count))
    set_disk_fault(:slow(1s))
    _ = write_bytes("ann", "{request}\n", 200ms)
    wait(1s * changes)
    power_loss()
    set_disk_fault(:ok)
    expect stored_rows("drafts").size == 1
    expect stored_rows("pages").size == pages_before + pages_written

    start([])
    sign_in("ann-2")
    expect not is_listed("ann-2")
    expect stored_rows("drafts").is_empty() and stored_rows("pages").size == pages_before
    expect send("ann-2", request).last() == "OK {size}"
    way.expect_every_row("ann-2")
  })
}

const full = "ERR full the server doesn't have the memory for that"

test "memory that runs short before any batch of a save gets ERR full, and leaves nothing behind" {
  with_server(() => {
    way = each(Way.all)
    request = way.prepare()
    pages_before = stored_rows("pages").size

    // With each change taking a second, the shortage can be timed to begin during any of them.
    set_disk_fault(:slow(1s))
    _ = write_bytes("ann", "{request}\n", 200ms)
    batches_begun = each(0..=2)
    wait(1s * batches_begun)
    runtime.simulate_memory_shortage(true)
    set_disk_fault(:ok)
    var reply = send("ann", "")
    runtime.simulate_memory_shortage(false)

    // Once both batches are in, giving the draft its name takes no more memory.
    if batches_begun < 2 {
      expect reply == [full] and not is_listed("ann")
      expect stored_rows("drafts").is_empty() and stored_rows("pages").size == pages_before
      reply = send("ann", request)
    }

    expect reply.last() == "OK {size}"
    way.expect_every_row("ann")
  })
}

test "even an empty load gets ERR full if the store is short of memory" {
  with_server(() => {
    sign_in("ann")
    runtime.simulate_memory_shortage(true)
    expect send("ann", "LOAD t hg38\nEND") == [full]
  })
}

// A test that calls this runs many times, each with a different fault inside `simulate`: a crash,
// a power loss, a full disk or a failed sync.
fn expect_whole_or_absent(way: Way) {
  request = way.prepare()
  pages_before = stored_rows("pages").size
  reply = simulate(() => send("ann", request))
  wait(10s)  // On a slow disk, the save goes on after its client has stopped waiting.

  sign_in("ann-2")
  if is_listed("ann-2") {
    expect not reply.any(line => line.starts_with("ERR unsaved"))
  } else {
    expect not reply.has("OK {size}")
    expect send("ann-2", request).last() == "OK {size}"
  }

  power_loss()
  start([])
  sign_in("ann-3")
  way.expect_every_row("ann-3")

  // Nothing is left of a save that failed.
  expect stored_rows("drafts").is_empty() and stored_rows("pages").size == pages_before + page_count
}

test "whatever fails, a large LOAD is saved whole or not at all" {
  with_server(() => expect_whole_or_absent(:load))
}

test "whatever fails, a large ALIGN is saved whole or not at all" {
  with_server(() => expect_whole_or_absent(:align))
}

test "whatever fails, a large CHAIN is saved whole or not at all" {
  with_server(() => expect_whole_or_absent(:chain))
}

test "whatever fails, a large SAVE is saved whole or not at all" {
  with_server(() => expect_whole_or_absent(:save))
}

test "whatever fails, a large POOL is saved whole or not at all" {
  with_server(() => expect_whole_or_absent(:pool))
}

test "large saves that are made at once, beside a drop, each keep their own rows" {
  with_server(() => {
    researchers = ["ann", "bob"]
    for connection in ["ann", "bob", "ann-2"] { sign_in(connection) }
    load("ann", "old hg38", ["c 0 5"])
    rows = researchers.map(name => List.filled_by(size, n => "c {n} {n + 1} {name} ."))
    simulate(only: [], () => {
      _ = tasks.all(
        () => load("ann", "t hg38", rows[0]),
        () => load("bob", "t hg38", rows[1]),
        () => { expect send("ann-2", "DROP old") == ["OK"] },
      )
    })

    for at, name in researchers { expect result_of(name, "SCAN t") == rows[at] }
  })
}

test "a pool has all of a track that's dropped meanwhile, or is refused" {
  with_server(() => {
    for connection in ["ann", "bob", "ann-2"] { sign_in(connection) }
    rows = unit_rows(size / 2 + 1)
    load("ann", "t hg38", rows)
    expect send("ann", "COMMIT t lab/t\nDROP t") == ["OK", "OK"]

    // Bob's pool races the drop too, or comes just after it.
    bobs_delay = each(0s, 1s)
    (anns, bobs, _) = simulate(only: [], () => {
      tasks.all(
        () => send("ann", "POOL big lab/t lab/t"),
        () => {
          wait(bobs_delay)
          send("bob", "POOL big lab/t lab/t")
        },
        () => { expect send("ann-2", "DROP lab/t") == ["OK"] },
      )
    })

    for (name, reply) in [("ann", anns), ("bob", bobs)] {
      if is_listed(name) {
        expect reply == ["OK {2 * rows.size}"]
        expect result_of(name, "SCAN big") == rows.flat_map(row => List.filled(2, row))
      } else {
        expect reply == ["ERR missing there's nothing named lab/t"]
      }
    }
  })
}
