// Reads the rows that follow a request, up to the line END.
import server/listener
import ./alignment { Block }
import ./chain
import ./refusal { Refusal, RowProblem }
import ./room { Room }
import ./rows
import ./track { Feature }

pub const max_line_size = 4_096

pub fn read_features(edit connection: listener.Connection, edit room: Room) -> List<Feature> {
  read_rows(edit connection, edit room, rows.parse_feature)
}

pub fn read_blocks(edit connection: listener.Connection, edit room: Room) -> List<Block> {
  read_rows(edit connection, edit room, rows.parse_block)
}

fn read_rows<T: Owned>(
  edit connection: listener.Connection,
  edit room: Room,
  parse: fn([u8]) -> T fails RowProblem,
) -> List<T> {
  var parsed = List<T>()
  read_lines(edit connection, edit room, (edit space, line_number, line) => {
    space.add_row(line.size)
    row = parse(line) catch problem { fail Refusal.bad_row(line_number, problem) }
    parsed.push(row)
  })

  parsed
}

pub fn read_chains(edit connection: listener.Connection, edit room: Room) -> List<Block> {
  var reader = chain.Reader(), blocks = List<Block>()
  read_lines(edit connection, edit room, (edit space, line_number, line) => {
    parsed = rows.parse_chain_line(line) catch problem {
      fail Refusal.bad_row(line_number, problem)
    }

    block = reader.accept(line_number, parsed) else return

    // A block has its own copy of its header's names, however short its line is.
    space.add_row(block.chromosome.size + block.route.chromosome.size)
    blocks.push(block)
  })

  reader.require_finished()
  blocks
}

// Passes on each line that isn't blank or a comment, with its number. Even if one is refused, it
// reads all of them, so that none is taken for a command.
fn read_lines(
  edit connection: listener.Connection,
  edit room: Room,
  handle: fn(edit Room, Int, [u8]) fails Refusal,
) {
  var line_number = 0
  while next_line(edit connection) is some(line) {
    line_number += 1
    if line.trim().is_empty() or line.trim().starts_with("#") { continue }
    handle(edit room, line_number, line) catch refusal {
      room.give_up()  // The rest of the rows may be slow to come.
      refuse(edit connection, refusal)
    }
  }
}

// Discards the rest of the rows, and fails with `refusal`.
pub fn refuse(edit connection: listener.Connection, refusal: Refusal) -> never {
  while next_line(edit connection) is not none {}
  fail refusal
}

fn next_line(edit connection: listener.Connection) -> List<u8>? {
  line = connection.read_line(max_line_size)
  if line.trim() == "END" { none } else { line }
}
