// Reads the rows that follow a request, up to the line END.
import server/listener
import ./refusal { Refusal, RowProblem }
import ./room

pub const max_line_size = 4_096

// Even if it refuses them, it reads all of the rows, so that none is taken for a command.
pub fn read_rows<T: Owned>(
  edit connection: listener.Connection,
  max_rows: Int,
  parse: fn([u8]) -> T fails RowProblem,
) -> List<T> {
  var rows = List<T>(), line_number = 0
  while next_line(edit connection) is some(line) {
    line_number += 1
    if line.trim().is_empty() or line.trim().starts_with("#") { continue }
    room.check_for_row(rows.size, max_rows) catch refusal { refuse(edit connection, refusal) }
    row = parse(line) catch problem { refuse(edit connection, :bad_row(line_number, problem)) }
    rows.push(row)
  }

  rows
}

// Discards the rest of the rows, and fails with `refusal`.
pub fn refuse(edit connection: listener.Connection, refusal: Refusal) -> never {
  while next_line(edit connection) is not none {}
  fail refusal
}

fn next_line(edit connection: listener.Connection) -> List<u8>? {
  line = connection.read_line(max_line_size)
  if line.trim() == "END" { none } else { line }
}
