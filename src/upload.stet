// Reads the rows that follow a request, up to the line END.
import server/listener
import ./refusal { Refusal, RowProblem }
import ./room { Room }

pub const max_line_size = 4_096

// Even if it refuses them, it reads all of the rows, so that none is taken for a command.
pub fn read_rows<T: Owned>(
  edit connection: listener.Connection,
  edit room: Room,
  parse: fn([u8]) -> T fails RowProblem,
) -> List<T> {
  read_until_refused(edit connection, edit room, parse) catch Refusal(refusal) {
    room.give_up()  // The rest of the rows may be slow to come.
    refuse(edit connection, refusal)
  }
}

fn read_until_refused<T: Owned>(
  edit connection: listener.Connection,
  edit room: Room,
  parse: fn([u8]) -> T fails RowProblem,
) -> List<T> {
  var rows = List<T>(), line_number = 0
  while next_line(edit connection) is some(line) {
    line_number += 1
    if line.trim().is_empty() or line.trim().starts_with("#") { continue }
    room.add_row(line.size)
    row = parse(line) catch problem { fail Refusal.bad_row(line_number, problem) }
    rows.push(row)
  }

  rows
}

// Discards the rest of the rows, and fails with `refusal`.
pub fn refuse(edit connection: listener.Connection, refusal: Refusal) -> never {
  while next_line(edit connection) is not none {}
  fail refusal
}

fn next_line(edit connection: listener.Connection) -> List<u8>? {
  line = connection.read_line(max_line_size)
  if line.trim() == "END" { none } else { line }
}
