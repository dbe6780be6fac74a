// Decides whether a dataset that's being made may grow.
import server/config
import ./refusal { Refusal }

// About what a row takes while it's sorted and saved.
const bytes_per_row = 512
const rows_between_memory_checks = 1_024

// Fails unless there's room for one more row. Memory is checked early, so that the client gets a
// reply. If it really ran out, the connection would just be reset.
pub fn check_for_row(rows_so_far: Size, max_rows: Int) {
  if rows_so_far >= max_rows { fail Refusal.too_large(max_rows) }
  if rows_so_far % rows_between_memory_checks != 0 { return }
  if not config.has_memory_for_growth(rows_so_far * bytes_per_row) { fail Refusal.full }
}
