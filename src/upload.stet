// Reads the rows that follow a request, up to the line END. The connection only passes them on, a
// few at a time, and they're gathered apart from it.
import cores
import queue
import tasks
import server/listener
import ./alignment { Alignment, Block }
import ./chain
import ./cursor { Canceled }
import ./dataset { Dataset }
import ./names { Name }
import ./refusal { Refusal, RowProblem }
import ./researcher { Researcher }
import ./room { Room }
import ./rows
import ./saving { Prepared }
import ./track { Track }

pub const max_line_size = 4_096

const bytes_per_batch = 4 << 10
const max_queued_batches = 8

pub type Format =
  | features(genome: Name)
  | blocks(from: Name, to: Name)
  | chains(from: Name, to: Name)

// Whole lines, each with a newline after it.
type Batch = List<u8>

shared port Batches = queue.Queue<Batch> { handle }

fn batches(take request: queue.Request<Batch>) -> queue.Response<Batch> { Batches.handle(request) }

// Call this in the owner's turn. Even if a row is refused, it reads all of them, so that none is
// taken for a command.
pub fn save(
  edit connection: listener.Connection,
  owner: Researcher,
  name: Name,
  format: Format,
  max_rows: Int,
) -> Text {
  with Batches = queue.Queue<Batch>.new(max_queued_batches) {
    (_, reply) = tasks.all(
      () => relay(edit connection),
      () => saving.save(owner, () => prepare(owner, name, format, max_rows)) catch e {
        while queue.pop(batches) is :ok(_) {}
        fail e
      },
    )

    reply
  }
}

// ## In the connection

// It closes the queue only at END, so an upload that's cut off can't pass for a whole one.
fn relay(edit connection: listener.Connection) {
  var batch = Batch()
  while next_line(edit connection) is some(line) {
    batch.extend(line)
    batch.push('\n')
    if batch.size >= bytes_per_batch { pass_on(edit batch) }
  }

  pass_on(edit batch)
  queue.close(batches)
}

fn pass_on(edit batch: Batch) {
  if not queue.put(batches, batch) { fail listener.EndReason.aborted }
  batch.clear()
}

// Discards the rest of the rows, and fails with `refusal`.
pub fn refuse(edit connection: listener.Connection, refusal: Refusal) -> never {
  while next_line(edit connection) is not none {}
  fail refusal
}

fn next_line(edit connection: listener.Connection) -> List<u8>? {
  line = connection.read_line(max_line_size)
  if line.trim() == "END" { none } else { line }
}

// ## Apart from the connection

fn prepare(owner: Researcher, name: Name, format: Format, max_rows: Int) -> Prepared {
  var room = Room(max_rows)
  dataset = read_dataset(format, edit room)
  Prepared { draft: saving.write_draft(owner, name, dataset), reply: "OK {dataset.size()}" }
}

fn read_dataset(format: Format, edit room: Room) -> Dataset {
  match format {
    :features(genome) => {
      features = read_rows(edit room, rows.parse_feature)
      :track(cores.compute(() => Track(genome, features)) else fail Canceled {})
    }
    :blocks(from, to) => align(from, to, read_rows(edit room, rows.parse_block))
    :chains(from, to) => align(from, to, read_chains(edit room))
  }
}

fn align(from: Name, to: Name, blocks: List<Block>) -> Dataset {
  :alignment(cores.compute(() => Alignment(from, to, blocks)) else fail Canceled {})
}

fn read_rows<T: Owned>(edit room: Room, parse: fn([u8]) -> T fails RowProblem) -> List<T> {
  var parsed = List<T>()
  read_lines((line_number, line) => {
    room.add_row(line.size)
    row = parse(line) catch problem { fail Refusal.bad_row(line_number, problem) }
    parsed.push(row)
  })

  parsed
}

fn read_chains(edit room: Room) -> List<Block> {
  var reader = chain.Reader(), blocks = List<Block>()
  read_lines((line_number, line) => {
    parsed = rows.parse_chain_line(line) catch problem {
      fail Refusal.bad_row(line_number, problem)
    }

    block = reader.accept(line_number, parsed) else return

    // A block has its own copy of its header's names, however short its line is.
    room.add_row(block.chromosome.size + block.route.chromosome.size)
    blocks.push(block)
  })

  reader.require_finished()
  blocks
}

// Passes on each line that isn't blank or a comment, with its number.
fn read_lines(handle: fn(Int, [u8]) fails Refusal) {
  var line_number = 0
  while next_batch() is some(batch) {
    lines = batch.strip_suffix("\n") else continue
    for line in lines.split('\n') {
      line_number += 1
      if line.trim().is_empty() or line.trim().starts_with("#") { continue }
      handle(line_number, line)
    }
  }
}

// Returns none at END.
fn next_batch() -> Batch? {
  match take queue.pop(batches) {
    :ok(batch) => batch
    :done => none
    :not_yet => fail Canceled {}
  }
}
