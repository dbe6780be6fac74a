// Stretches of positions along a chromosome.

// This is several times the length of the largest genome known.
pub const max_position = 1_000_000_000_000

pub type Position = Int where 0 <= it <= max_position

// The positions from `start` up to, but not including, `end`. They count from 0, as in a BED file.
pub data Span { start: Position, end: Position } where start < end

pub spec fn Span.holds(self, position: Int) -> Bool { @start <= position < @end }

pub fn Span.size(self) -> Int { @end - @start }

pub fn Span.overlaps(self, other: Span) -> Bool {
  claim result == any position: Int { @holds(position) and other.holds(position) }

  // **Touching.** Stretches that only meet end to end don't overlap.
  claim if @end == other.start or other.end == @start { not result }

  spec first = max(@start, other.start)
  prove if @start < other.end and other.start < @end { @holds(first) and other.holds(first) }
  @start < other.end and other.start < @end
}

// The positions that two overlapping spans have in common.
pub fn Span.clip_to(self, other: Span) -> Span {
  require @overlaps(other)
  claim every position: Int {
    result.holds(position) == (@holds(position) and other.holds(position))
  }

  Span { start: max(@start, other.start), end: min(@end, other.end) }
}
