// A query goes through the features of one track, its subject, and reports what it finds for each.
import ./answers
import ./chart { Chart, Piece }
import ./filters
import ./genomes { Pair, Translation }
import ./lift { Outcome, Percent }
import ./names { Label, Name }
import ./overlap { OverlapIndex }
import ./span { Span }
import ./subtract { Gaps }
import ./track { Feature, Run, Track }
import ./upstream { Direction, UpstreamIndex }

pub type Query =
  | scan(Track)
  | overlap(Pair)
  | subtract(Pair)
  | upstream(Pair)
  | translate(Translation)
  | lift(Translation, Percent)

pub type Finding =
  | itself
  | overlap(other: Feature, common: Span)
  | remainder(Span)
  | upstream(other: Feature, distance: Int)
  | nothing_upstream
  | no_direction
  | piece(Piece, number: Int, count: Int)
  | judged(Outcome)

// One line of a query's result.
pub data Row { feature: Feature, finding: Finding }

pub fn Query.subject(self) -> read Track {
  claim match self {
    :scan(track) => identical(result, track)
    :overlap(pair) | :subtract(pair) | :upstream(pair) => identical(result, pair.subject)
    :translate(translation) | :lift(translation, _) => identical(result, translation.subject)
  }

  match self {
    :scan(track) => track
    :overlap(pair) | :subtract(pair) | :upstream(pair) => pair.subject
    :translate(translation) | :lift(translation, _) => translation.subject
  }
}

// What's saved of a result: what the query found, or the features that a lift rejected.
pub type Selection = found | rejected

// The genome version that this selection from the query's result is on.
pub fn Query.result_genome(self, selection: Selection) -> Name {
  // A comparison's rows may come from either track, so its result is on the version of both.
  claim match self {
    :scan(track) => result == track.genome
    :overlap(pair) | :subtract(pair) | :upstream(pair) =>
      result == pair.subject.genome and result == pair.other.genome
    :translate(translation) => result == translation.alignment.to
    :lift(translation, _) => result
      == if selection is :found { translation.alignment.to } else { translation.alignment.from }
  }

  match (self, selection) {
    (:translate(translation), _) | (:lift(translation, _), :found) => translation.alignment.to
    (:scan(_) | :overlap(_) | :subtract(_) | :upstream(_) | :lift(_, _), _) => @subject().genome
  }
}

// What a query works out once for a chromosome, so that each feature there is quick to answer.
pub type Finder =
  | scan
  | overlap(Run, OverlapIndex)
  | subtract(Gaps)
  | upstream(Run, UpstreamIndex)
  | translate(Chart)
  | lift(Chart, Percent)

pub spec fn Finder.is_for(self, query: Query, chromosome: Label) -> Bool {
  match (self, query) {
    (:scan, :scan(_)) => true
    (:overlap(others, index), :overlap(pair)) => others.items()
        == pair.other.features_on(chromosome)
      and index.spans == spans_of(others.items())
    (:subtract(gaps), :subtract(pair)) =>
      gaps.covered == spans_of(pair.other.features_on(chromosome))
    (:upstream(others, index), :upstream(pair)) => others.items()
        == pair.other.features_on(chromosome)
      and index.spans == spans_of(others.items())
    (:translate(chart), :translate(translation)) =>
      chart.blocks == translation.alignment.blocks_on(chromosome)
    (:lift(chart, percent), :lift(translation, asked)) =>
      chart.blocks == translation.alignment.blocks_on(chromosome) and percent == asked
    else => false
  }
}

spec fn spans_of(features: [Feature]) -> [Span] { features.map(feature => feature.span) }

pub fn Query.finder_for(self, chromosome: Label) -> Finder {
  claim if answers.reads_in_order(self) { result.is_for(self, chromosome) }

  match self {
    :scan(_) => :scan
    :overlap(pair) => {
      others = pair.other.on(chromosome)
      :overlap(others, OverlapIndex(others.spans()))
    }
    :subtract(pair) => :subtract(Gaps(pair.other.on(chromosome).spans()))
    :upstream(pair) => {
      others = pair.other.on(chromosome)
      :upstream(others, UpstreamIndex(others.spans()))
    }
    :translate(translation) => :translate(Chart(translation.alignment.on(chromosome)))
    :lift(translation, percent) => :lift(Chart(translation.alignment.on(chromosome)), percent)
  }
}

pub fn Finder.find(self, feature: Feature) -> List<Finding> {
  claim every query: Query {
    if @is_for(query, feature.chromosome) { answers.is_answer(query, feature, result) }
  }

  match self {
    :scan => [:itself]
    :overlap(others, index) => find_overlaps(feature, others, index)
    :subtract(gaps) => find_remainders(feature, gaps)
    :upstream(others, index) => find_upstream(feature, others, index)
    :translate(chart) => find_pieces(feature, chart)
    :lift(chart, percent) => [:judged(lift.judge(feature.span, chart, percent))]
  }
}

fn find_overlaps(feature: Feature, others: Run, index: OverlapIndex) -> List<Finding> {
  claim if index.spans == spans_of(others.items()) {
    answers.are_overlaps(result, feature, others.items())
  }

  found = index.overlapping(feature.span)
  spec all = others.items()
  spec expected = all.filter(other => other.span.overlaps(feature.span))
  prove if index.spans == spans_of(all) { filters.are_picked(expected, all, found) } by {
    prove every at in 0..all.size { found.has(at) == all[at].span.overlaps(feature.span) }
    filters.keeps_picks(all, found, other => other.span.overlaps(feature.span))
  }

  found.map(at => {
    other = others.at(at)
    Finding.overlap(other, feature.span.clip_to(other.span))
  })
}

fn find_remainders(feature: Feature, gaps: Gaps) -> List<Finding> {
  claim every others: List<Feature> {
    if gaps.covered == spans_of(others) { answers.are_remainders(result, feature, others) }
  }

  gaps.within(feature.span).map(left => Finding.remainder(left))
}

fn find_upstream(gene: Feature, others: Run, index: UpstreamIndex) -> List<Finding> {
  claim if index.spans == spans_of(others.items()) {
    answers.are_nearest(result, gene, others.items())
  }

  direction: Direction = match gene.strand {
    :plus => :plus
    :minus => :minus
    :unstranded => return [:no_direction]
  }

  nearest = index.nearest(gene.span, direction)
  spec all = others.items()
  spec expected = all.filter(other => answers.is_nearest(gene, other, all))
  prove if index.spans == spans_of(all) { filters.are_picked(expected, all, nearest) } by {
    filters.keeps_picks(all, nearest, other => answers.is_nearest(gene, other, all))
  }

  if nearest.is_empty() { return [:nothing_upstream] }
  nearest.map(at => {
    other = others.at(at)
    Finding.upstream(other, upstream.distance(gene.span, direction, other.span))
  })
}

fn find_pieces(feature: Feature, chart: Chart) -> List<Finding> {
  claim answers.are_pieces(result, feature, chart.blocks)

  pieces = chart.translate(feature.span)
  findings = List.filled_by(pieces.size, at => Finding.piece(pieces[at], at + 1, pieces.size))
  prove answers.pieces_in(findings) == pieces
  findings
}
