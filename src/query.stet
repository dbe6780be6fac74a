// A query goes through the features of one track, its subject, and reports what it finds for each.
import ./chart { Chart, Piece }
import ./genomes { Pair, Translation }
import ./names { Label, Name }
import ./overlap { OverlapIndex }
import ./span { Span }
import ./subtract { Gaps }
import ./track { Feature, Run, Track }
import ./upstream { Direction, UpstreamIndex }

pub type Query =
  | scan(Track)
  | overlap(Pair)
  | subtract(Pair)
  | upstream(Pair)
  | translate(Translation)

pub type Finding =
  | itself
  | overlap(other: Feature, common: Span)
  | remainder(Span)
  | upstream(other: Feature, distance: Int)
  | nothing_upstream
  | no_direction
  | piece(Piece, number: Int, count: Int)

// One line of a query's result.
pub data Row { feature: Feature, finding: Finding }

pub fn Query.subject(self) -> read Track {
  match self {
    :scan(track) => track
    :overlap(pair) | :subtract(pair) | :upstream(pair) => pair.subject
    :translate(translation) => translation.subject
  }
}

// The genome version that the query's result is on.
pub fn Query.result_genome(self) -> Name {
  match self {
    :scan(_) | :overlap(_) | :subtract(_) | :upstream(_) => @subject().genome
    :translate(translation) => translation.alignment.to
  }
}

// What a query works out once for a chromosome, so that each feature there is quick to answer.
pub type Finder =
  | scan
  | overlap(Run, OverlapIndex)
  | subtract(Gaps)
  | upstream(Run, UpstreamIndex)
  | translate(Chart)

pub fn Query.finder_for(self, chromosome: Label) -> Finder {
  match self {
    :scan(_) => :scan
    :overlap(pair) => {
      others = pair.other.on(chromosome)
      :overlap(others, OverlapIndex(others.spans()))
    }
    :subtract(pair) => :subtract(Gaps(pair.other.on(chromosome).spans()))
    :upstream(pair) => {
      others = pair.other.on(chromosome)
      :upstream(others, UpstreamIndex(others.spans()))
    }
    :translate(translation) => :translate(Chart(translation.alignment.on(chromosome)))
  }
}

pub fn Finder.find(self, feature: Feature) -> List<Finding> {
  match self {
    :scan => [:itself]
    :overlap(others, index) => index.overlapping(feature.span).map(at => {
      other = others.at(at)
      Finding.overlap(other, feature.span.clip_to(other.span))
    })
    :subtract(gaps) => gaps.within(feature.span).map(left => Finding.remainder(left))
    :upstream(others, index) => find_upstream(feature, others, index)
    :translate(chart) => {
      pieces = chart.translate(feature.span)
      List.filled_by(pieces.size, at => Finding.piece(pieces[at], at + 1, pieces.size))
    }
  }
}

fn find_upstream(gene: Feature, others: Run, index: UpstreamIndex) -> List<Finding> {
  direction: Direction = match gene.strand {
    :plus => :plus
    :minus => :minus
    :unstranded => return [:no_direction]
  }

  nearest = index.nearest(gene.span, direction)
  if nearest.is_empty() { return [:nothing_upstream] }
  nearest.map(at => {
    other = others.at(at)
    Finding.upstream(other, upstream.distance(gene.span, direction, other.span))
  })
}
