// Why a request was refused. A refused request changes nothing.

pub type Refusal =
  | unknown_command
  | not_signed_in
  | bad_token
  | usage(expected: Text)
  | not_a_lift
  | bad_name
  | bad_count
  | bad_row(line_number: Int, problem: RowProblem)
  | too_large(max_rows: Int)
  | exists
  | missing(name: Text)
  | not_yours(name: Text)
  | not_a_track(name: Text)
  | not_an_alignment(name: Text)
  | same_genome
  | over_quota(max: Int, unit: Text)
  | wrong_genome(one: Text, other: Text)
  | wrong_source(track: Text, alignment: Text)
  | no_cursor
  | too_many_cursors(max: Int)
  | full
  | busy

pub table RowProblem | message: Str {
  feature_fields     | "expected CHROMOSOME START END [NAME [STRAND]]"
  block_fields       | "expected CHROMOSOME START END NEW_CHROMOSOME NEW_START NEW_END DIRECTION"
  empty_column       | "a column is empty (write . for a missing name)"
  spaced_column      | "a column between tabs has to be one word"
  label              | "a chromosome or a feature's name is 1 to 100 printable ASCII characters"
  position           | "a position is a whole number from 0 to 1000000000000"
  empty              | "the end has to be after the start"
  strand             | "a strand is +, - or ."
  direction          | "a block's direction is + or -"
  unequal_sizes      | "a block has to be the same length in both versions"
  chain_header       | "expected chain SCORE CHROMOSOME SIZE + START END NEW_CHROMOSOME NEW_SIZE STRAND NEW_START NEW_END [ID]"
  chain_step         | "expected LENGTH GAP NEW_GAP, or on a chain's last line, LENGTH"
  chain_strand       | "a chain's first strand is +, and its second is + or -"
  past_size          | "the chain ends beyond its chromosome's size"
  wrong_total        | "the chain's lengths and gaps don't add up to both its ends"
  unfinished         | "the chain has no last line, with just a LENGTH"
}

// A code for programs to read, and then an explanation for people.
pub fn Refusal.describe(self) -> Text {
  match self {
    :unknown_command => "unknown there's no such command"
    :not_signed_in => "auth send AUTH TOKEN first"
    :bad_token => "auth that token isn't valid"
    :usage(expected) => "usage {expected}"
    :not_a_lift => "usage only a LIFT has rejected features"
    :bad_name => "name a name is 1 to 64 letters, digits, dots, dashes and underscores"
    :bad_count => "count a count is a whole number from 1 up"
    :bad_row(line_number, problem) => "row line {line_number}: {problem.message}"
    :too_large(max_rows) => "large that's more than {max_rows} rows"
    :exists => "exists that name is taken"
    :missing(name) => "missing there's nothing named {name}"
    :not_yours(name) => "forbidden someone else committed {name}"
    :not_a_track(name) => "kind {name} isn't a track"
    :not_an_alignment(name) => "kind {name} isn't an alignment"
    :same_genome => "genome an alignment goes between two different versions"
    :over_quota(max, unit) => "quota a researcher may keep {max} {unit}"
    :wrong_genome(one, other) => "genome {one} isn't {other}, so translate first"
    :wrong_source(track, from) => "genome the track is on {track}, but the alignment is from {from}"
    :no_cursor => "cursor this connection has no such cursor"
    :too_many_cursors(max) => "cursors a connection may have {max} open cursors"
    :full => "full the server doesn't have the memory for that"
    :busy => "busy try again later"
  }
}
