// Decides whether a dataset that's being made may grow. Memory is checked early, since if it really
// ran out, other connections' FETCHes could be stopped too.
import runtime
import server/config
import ./refusal { Refusal }

// About what a row takes while it's sorted and saved. Its text is held in several places at once.
const bytes_per_row = 448
const copies_of_text = 3

const bytes_per_share = 512 << 10

// Counts the shares of memory that are set aside for all the datasets being made. The runtime can't
// measure that, since most of it isn't in use until the rows are sorted.
shared port Shares = Counter { count, add }
default Shares = Counter {}

type Counter { held: Int = 0 }

fn Counter.count(self) -> Int { @held }

fn Counter.add(edit self, change: Int) { @held += change }

unique type Share {} cleanup Shares.add(-1)

fn take_share() -> Share {
  set_aside = (Shares.count() + 1) * bytes_per_share
  if not config.has_memory_for_growth(set_aside + held_by_connections()) { fail Refusal.full }
  Shares.add(1)
  Share {}
}

// What `has_memory_for_growth` leaves out, such as the cursors' indexes. A simulated server has no
// measure of it, and no limit.
fn held_by_connections() -> Int {
  in_use = runtime.read(:memory) else return 0
  lasting = runtime.read(:memory_long_lived) else return 0
  max(in_use - lasting, 0)  // The first is from a sample, so it may be behind.
}

// The memory that's set aside for one dataset. Keep it until the dataset has been saved.
pub type Room { max_rows: Int, rows: Int = 0, bytes: Int = 0, shares: List<Share> = [] }

pub fn Room.new(max_rows: Int) -> Room { Room { max_rows } }

// Fails unless there's room for one more row, whose names take up to `text_size` bytes.
pub fn Room.add_row(edit self, text_size: Size) {
  if @rows >= @max_rows { fail Refusal.too_large(@max_rows) }
  @rows += 1
  @bytes += bytes_per_row + copies_of_text * text_size
  while @shares.size * bytes_per_share < @bytes { @shares.push(take_share()) }
}
