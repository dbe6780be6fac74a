// Compares each query, from the rows that are loaded to the rows that are fetched, with a model
// that looks at one position at a time. The model calls none of the program's code.
import ./alignment { Alignment }
import ./cursor { Cursor }
import ./dataset { Dataset }
import ./paged { rows_per_page }
import ./rows

// The genome is tiny, so that stretches often touch, overlap and tie.
type Start = Int where 0 <= it <= 15
type Length = Int where 1 <= it <= 8
type Chromosome = a | b

table Sign | symbol: Str {
  plus     | "+"
  minus    | "-"
  dot      | "."
}

data Stretch { chromosome: Chromosome, start: Start, length: Length, sign: Sign }

data Match { source: Stretch, chromosome: Chromosome, start: Start, is_reversed: Bool }

fn Stretch.end(self) -> Int { @start + @length }

fn Stretch.positions(self) -> List<Int> { List.filled_by(@length, step => @start + step) }

fn Stretch.covers(self, chromosome: Chromosome, position: Int) -> Bool {
  @chromosome == chromosome and @positions().has(position)
}

fn Stretch.line(self) -> Text { "{@chromosome.name} {@start} {@end()} x {@sign.symbol}" }

fn Match.line(self) -> Text {
  from = "{@source.chromosome.name} {@source.start} {@source.end()}"
  direction = if @is_reversed { "-" } else { "+" }
  "{from} {@chromosome.name} {@start} {@start + @source.length} {direction}"
}

fn track_of(stretches: [Stretch]) -> Track {
  Track("old", stretches.map(stretch => rows.parse_feature(stretch.line())))
}

fn pair_of(subjects: [Stretch], others: [Stretch]) -> Pair {
  Pair(track_of(subjects), track_of(others))
}

// Returns the query's rows, sorted as text.
fn run(query: Query) -> List<Text> {
  var cursor = Cursor(query), lines = List<Text>()
  while cursor.next_row() is some(row) { lines.push(rows.format_row(row)) }
  lines.sorted()
}

fn expected_overlaps(subjects: [Stretch], others: [Stretch]) -> List<Text> {
  var expected = List<Text>()
  for subject in subjects {
    for other in others {
      common = subject.positions().count(position => other.covers(subject.chromosome, position))
      if common > 0 { expected.push("{subject.line()} {other.line()} {common}") }
    }
  }

  expected.sorted()
}

test "OVERLAP agrees with the model" (subjects: List<Stretch>, others: List<Stretch>) {
  expect run(:overlap(pair_of(subjects, others))) == expected_overlaps(subjects, others)
}

fn expected_remainders(subjects: [Stretch], others: [Stretch]) -> List<Text> {
  var expected = List<Text>()
  for subject in subjects {
    left = subject.positions().filter(position => {
      not others.any(other => other.covers(subject.chromosome, position))
    })

    for start in left.filter(position => not left.has(position - 1)) {
      var end = start
      while left.has(end) { end += 1 }
      expected.push("{subject.line()} {start} {end}")
    }
  }

  expected.sorted()
}

test "SUBTRACT agrees with the model" (subjects: List<Stretch>, others: List<Stretch>) {
  expect run(:subtract(pair_of(subjects, others))) == expected_remainders(subjects, others)
}

// Walks away from the gene until it meets something that doesn't overlap the gene.
fn upstream_lines(gene: Stretch, others: [Stretch]) -> List<Text> {
  if gene.sign is :dot { return ["{gene.line()} unstranded"] }
  apart = others.filter(other => not gene.positions().any(at => other.covers(gene.chromosome, at)))
  for distance in 0..30 {
    position = if gene.sign is :plus { gene.start - 1 - distance } else { gene.end() + distance }
    met = apart.filter(other => other.covers(gene.chromosome, position))
    if not met.is_empty() {
      return met.map(other => "{gene.line()} nearest {other.line()} {distance}")
    }
  }

  ["{gene.line()} none"]
}

fn expected_upstream(genes: [Stretch], others: [Stretch]) -> List<Text> {
  genes.flat_map(gene => upstream_lines(gene, others)).sorted()
}

test "UPSTREAM agrees with the model" (genes: List<Stretch>, others: List<Stretch>) {
  expect run(:upstream(pair_of(genes, others))) == expected_upstream(genes, others)
}

data Place { chromosome: Chromosome, position: Int, is_reversed: Bool }

// All the different places that a position is sent to.
fn places_of(chromosome: Chromosome, position: Int, matches: [Match]) -> List<Place> {
  var places = List<Place>()
  for each_match in matches {
    Match { source, chromosome: new_chromosome, start, is_reversed } = each_match
    if not source.covers(chromosome, position) { continue }
    var targets = List.filled_by(source.length, step => start + step)
    if is_reversed { targets.reverse() }
    target = targets[position - source.start]
    places.push_unique(Place { chromosome: new_chromosome, position: target, is_reversed })
  }

  places
}

// Whether two neighboring positions belong to the same piece.
fn stay_together(first: [Place], second: [Place]) -> Bool {
  ([one], [next]) = (first, second) else return min(first.size, 2) == min(second.size, 2)
  next == Place { ..one, position: one.position + if one.is_reversed { -1 } else { 1 } }
}

fn fate_words(feature: Stretch, first: [Place], last: [Place]) -> Text {
  if first.is_empty() { return "lost" }
  ([from], [to]) = (first, last) else return "ambiguous"
  low = min(from.position, to.position)
  high = max(from.position, to.position)
  "mapped {moved_words(feature, from, low, high)}"
}

fn moved_words(feature: Stretch, from: Place, low: Int, high: Int) -> Text {
  place = "{from.chromosome.name} {low} {high + 1} x"
  match (from.is_reversed, feature.sign) {
    (false, sign) => "{place} {sign.symbol} forward"
    (true, :plus) => "{place} - reversed"
    (true, :minus) => "{place} + reversed"
    (true, :dot) => "{place} . reversed"
  }
}

fn translation_lines(feature: Stretch, matches: [Match]) -> List<Text> {
  places = feature.positions().map(position => places_of(feature.chromosome, position, matches))
  var pieces = List<Text>(), first = 0
  for next in 1..=places.size {
    if next < places.size and stay_together(places[next - 1], places[next]) { continue }
    fate = fate_words(feature, places[first], places[next - 1])
    pieces.push("{feature.start + first} {feature.start + next} {fate}")
    first = next
  }

  List.filled_by(pieces.size, at => "{feature.line()} {at + 1}/{pieces.size} {pieces[at]}")
}

fn expected_pieces(features: [Stretch], matches: [Match]) -> List<Text> {
  features.flat_map(feature => translation_lines(feature, matches)).sorted()
}

test "TRANSLATE agrees with the model" (features: List<Stretch>, matches: List<Match>) {
  alignment = Alignment("old", "new", matches.map(one => rows.parse_block(one.line())))
  expect run(:translate(Translation(track_of(features), alignment)))
    == expected_pieces(features, matches)
}

// ## Lifting

fn Place.is_grouped_with(self, other: Place) -> Bool {
  @chromosome == other.chromosome and @is_reversed == other.is_reversed
}

fn verdict_words(feature: Stretch, mapped: [Place], kept: [Place], percent: Int) -> Text {
  first = kept.first() else return "unmapped"
  if mapped.size * 100 < feature.length * percent { return "partial" }
  is_tied = mapped.any(place => {
    not place.is_grouped_with(first)
      and mapped.count(other => other.is_grouped_with(place)) == kept.size
  })

  if kept.size * 100 < feature.length * percent or is_tied { return "split" }

  var order = kept.map(place => place.position).sorted()
  order.dedup()
  (low, high) = (order[0], order[order.size - 1])
  if first.is_reversed { order.reverse() }
  if kept.map(place => place.position) != order { return "shuffled" }
  if high + 1 - low > 2 * feature.length { return "stretched" }
  "lifted {moved_words(feature, first, low, high)}"
}

fn lift_line(feature: Stretch, matches: [Match], percent: Int) -> Text {
  places = feature.positions().map(position => places_of(feature.chromosome, position, matches))
  mapped = places.filter(found => found.size == 1).map(found => found[0])
  var kept = List<Place>()
  for place in mapped {
    group = mapped.filter(other => other.is_grouped_with(place))
    if group.size > kept.size { kept = group }
  }

  left_out = "{places.count(found => found.size > 1)} {places.count(found => found.is_empty())}"
  verdict = verdict_words(feature, mapped, kept, percent)
  "{feature.line()} {kept.size} {mapped.size - kept.size} {left_out} {verdict}"
}

fn expected_lifts(features: [Stretch], matches: [Match], percent: Int) -> List<Text> {
  features.map(feature => lift_line(feature, matches, percent)).sorted()
}

fn translation_of(features: [Stretch], matches: [Match]) -> Translation {
  alignment = Alignment("old", "new", matches.map(one => rows.parse_block(one.line())))
  Translation(track_of(features), alignment)
}

test "LIFT agrees with the model" (features: List<Stretch>, matches: List<Match>, share: Percent) {
  expect run(:lift(translation_of(features, matches), share))
    == expected_lifts(features, matches, share)
}

// Random blocks mostly overlap, so few features get as far as the later rules. These are laid end
// to end, and each may be left out, or sent near the others or far from them, in any group.
test "LIFT agrees with the model for every small arrangement of three blocks" {
  var choices: List<(Chromosome, Start, Bool)?> = [none, (:b, 4, false)]
  for start in [0, 1, 2, 4, 8, 9] { choices.extend([(:a, start, false), (:a, start, true)]) }
  features = [(0, 5), (0, 4), (1, 3), (1, 5)].map(((start, length)) => {
    Stretch { chromosome: :a, start, length, sign: Sign.all[length % 3] }
  })

  first = each(choices)
  for second in choices {
    for third in choices {
      matches = [(0, 2, first), (2, 2, second), (4, 1, third)].filter_map(
        ((at, length, choice)) => {
          (chromosome, start, is_reversed) = try choice
          source = Stretch { chromosome: :a, start: at, length, sign: :dot }
          Match { source, chromosome, start, is_reversed }
        }
      )

      for share in [1, 60, 61, 100] {
        expect run(:lift(translation_of(features, matches), share))
          == expected_lifts(features, matches, share)
      }
    }
  }
}

// ## Across the edges of pages

// Adds copies of `filler`, which has to sort first, so that a page ends among the other rows.
fn padded<T: Copy + Owned>(items: [T], filler: T, edge: u8) -> List<T> {
  List.filled(rows_per_page - Int(edge) % (items.size + 1), filler) + items
}

// Puts a dataset together from its pages, as a query does.
fn reloaded(saved: Dataset) -> Dataset { dataset.restore(saved.kind(), saved.pages()) }

fn padded_track(stretches: [Stretch], filler: Str, edge: u8) -> Track {
  features = stretches.map(stretch => rows.parse_feature(stretch.line()))
  saved = Track("old", padded(features, rows.parse_feature(filler), edge))
  :track(track) = reloaded(:track(saved)) else panic("it was saved as a track")
  track
}

fn padded_alignment(matches: [Match], edge: u8) -> Alignment {
  blocks = matches.map(one => rows.parse_block(one.line()))
  saved = Alignment("old", "new", padded(blocks, rows.parse_block("1 0 9 a 0 9 +"), edge))
  :alignment(alignment) = reloaded(:alignment(saved)) else panic("it was saved as an alignment")
  alignment
}

type FewStretches = List<Stretch> where it.size <= 40
type FewMatches = List<Match> where it.size <= 40

test "every query agrees with the model when a page ends among its rows" (
  subjects: FewStretches,
  others: FewStretches,
  matches: FewMatches,
  edges: (u8, u8),
) {
  subject = padded_track(subjects, "0 0 9 x +", edges.0)
  pair = Pair(subject, padded_track(others, "1 0 9 x +", edges.1))
  translation = Translation(subject, padded_alignment(matches, edges.1))

  // The subject's filler has its chromosome to itself, and its rows sort first.
  filler_count = subject.features.size() - subjects.size
  expect run(:scan(subject))
    == List.filled(filler_count, Text("0 0 9 x +")) + subjects.map(one => one.line()).sorted()
  expect run(:overlap(pair)) == expected_overlaps(subjects, others)
  expect run(:subtract(pair))
    == List.filled(filler_count, Text("0 0 9 x + 0 9")) + expected_remainders(subjects, others)
  expect run(:upstream(pair))
    == List.filled(filler_count, Text("0 0 9 x + none")) + expected_upstream(subjects, others)
  expect run(:translate(translation))
    == List.filled(filler_count, Text("0 0 9 x + 1/1 0 9 lost"))
      + expected_pieces(subjects, matches)
  expect run(:lift(translation, 50))
    == List.filled(filler_count, Text("0 0 9 x + 0 0 0 9 unmapped"))
      + expected_lifts(subjects, matches, 50)
}

// Each of the two chromosomes gets `count` stretches, and nearly all of them tie with others.
fn crowd(count: Int) -> List<Stretch> {
  List.filled_by(2 * count, n => Stretch {
    chromosome: Chromosome.all[n % 2],
    start: n % 13,
    length: 1 + n % 3,
    sign: Sign.all[n % 5 % 3],
  })
}

test "every query agrees with the model when each chromosome fills a page, or more" {
  many = crowd(each(rows_per_page - 1, rows_per_page, rows_per_page + 1, 2 * rows_per_page + 1))
  few = crowd(4) + [Stretch { chromosome: :b, start: 12, length: 8, sign: :plus }]
  (subjects, others) = if each(true, false) { (many, few) } else { (few, many) }

  pair = pair_of(subjects, others)
  expect run(:overlap(pair)) == expected_overlaps(subjects, others)
  expect run(:subtract(pair)) == expected_remainders(subjects, others)
  expect run(:upstream(pair)) == expected_upstream(subjects, others)

  matches = others.map(source => {
    Match { source, chromosome: :a, start: source.start, is_reversed: source.start > 8 }
  })

  alignment = Alignment("old", "new", matches.map(one => rows.parse_block(one.line())))
  expect run(:translate(Translation(pair.subject, alignment))) == expected_pieces(subjects, matches)
  expect run(:lift(Translation(pair.subject, alignment), 50))
    == expected_lifts(subjects, matches, 50)
}
