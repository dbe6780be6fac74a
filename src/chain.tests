import ./rows

fn blocks_of(lines: [Text]) -> List<Block> {
  var reader = Reader(), blocks = List<Block>()
  for at, line in lines {
    if reader.accept(at + 1, rows.parse_chain_line(line)) is some(block) { blocks.push(block) }
  }

  reader.require_finished()
  blocks
}

const header = "chain 0 a 30 + 10 30 b 25 - 0 25"

test "a chain's faults are reported at its header, and a line with no chain at itself" {
  whole: List<Text> = [header, "5 5 10", "10"]
  expect blocks_of(whole + [header, "5 5 10"]) fails Refusal.bad_row(4, :unfinished)
  expect blocks_of([header] + whole) fails Refusal.bad_row(1, :unfinished)
  expect blocks_of(whole + [each("0", "0 0 0")]) fails Refusal.bad_row(4, :chain_header)
  expect blocks_of(["chain 0 a 4 + 0 5 b 5 + 0 5", "5"]) fails Refusal.bad_row(1, :past_size)
  expect blocks_of(["chain 0 a 5 + 0 5 b 4 + 0 5", "5"]) fails Refusal.bad_row(1, :past_size)
  expect blocks_of(["chain 0 a 9 + 5 0 b 9 + 5 0", "0"]) fails Refusal.bad_row(1, :wrong_total)
}

test "a chain may reach the largest position, and its sums may not pass it" {
  most = span.max_position
  widest = "chain 0 a {most} + 0 {most} b {most} - 0 {most}"
  expect blocks_of([widest, "1 {most - 2} {most - 2}", "1"]) == [
    rows.parse_block("a 0 1 b {most - 1} {most} -"),
    rows.parse_block("a {most - 1} {most} b 0 1 -"),
  ]
  expect blocks_of([widest, "{most} {most} {most}", "0"]) fails Refusal.bad_row(1, :wrong_total)
}

// ## A model
// It deals out each side's positions one at a time, and writes the blocks as ALIGN would take them.

type Small = Int where 0 <= it <= 3

data Plan {
  starts: (Small, Small),
  steps: List<(Small, Small, Small)>,
  last: Small,
  spare: (Small, Small),  // the positions after its ends
  is_reversed: Bool,
}

fn Plan.ends(self) -> (Int, Int) {
  aligned = @steps.sum(step => Int(step.0)) + @last
  (
    @starts.0 + aligned + @steps.sum(step => Int(step.1)),
    @starts.1 + aligned + @steps.sum(step => Int(step.2)),
  )
}

fn Plan.strand(self) -> Str {
  if @is_reversed { "-" } else { "+" }
}

// The header overstates the two ends by `excess`.
fn Plan.lines(self, excess: (Int, Int) = (0, 0)) -> List<Text> {
  (end, new_end) = (@ends().0 + excess.0, @ends().1 + excess.1)
  source = "a {end + @spare.0} + {@starts.0} {end}"
  target = "b {new_end + @spare.1} {@strand()} {@starts.1} {new_end}"
  ["chain 0 {source} {target}"] + @steps.map(step => "{step.0} {step.1} {step.2}") + ["{@last}"]
}

fn deal(edit positions: List<Int>, count: Int) -> List<Int> {
  rest = positions.split_off(count)
  replace(edit positions, rest)
}

fn Plan.blocks(self) -> List<Block> {
  var positions = List.filled_by(@ends().0, at => at)
  var places = List.filled_by(@ends().1 + @spare.1, at => at)
  if @is_reversed { places.reverse() }
  _ = (deal(edit positions, @starts.0), deal(edit places, @starts.1))

  var blocks = List<Block>()
  for (length, gap, new_gap) in @steps + [(@last, 0, 0)] {
    (from, to) = (deal(edit positions, length), deal(edit places, length))
    if from.min() is some(start) and to.min() is some(new_start) {
      blocks.push(
        rows.parse_block(
          "a {start} {start + length} b {new_start} {new_start + length} {@strand()}"
        )
      )
    }

    _ = (deal(edit positions, gap), deal(edit places, new_gap))
  }

  blocks
}

test "a chain file gives the blocks that the model does" (plans: List<Plan>) {
  expect blocks_of(plans.flat_map(plan => plan.lines())) == plans.flat_map(plan => plan.blocks())
}

test "a chain is refused if either end is off by one" (first: Plan, second: Plan) {
  excess = each((1, 0), (0, 1), (1, 1), (-1, 0), (0, -1), (-1, -1))
  longer = Plan { ..second, steps: second.steps + [(1, 0, 0)] }  // so that no end is negative
  _ = blocks_of(first.lines() + longer.lines(excess)) catch Refusal(refusal) {
    expect refusal == :bad_row(first.lines().size + 1, :wrong_total)
    return
  }

  panic("it was accepted")
}
