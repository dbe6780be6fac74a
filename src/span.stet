// Stretches of positions along a chromosome.

// This is several times the length of the largest genome known.
pub const max_position = 1_000_000_000_000

pub type Position = Int where 0 <= it <= max_position

// The positions from `start` up to, but not including, `end`. They count from 0, as in a BED file.
pub data Span { start: Position, end: Position } where start < end
