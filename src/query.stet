// A query goes through the features of one track, its subject, and reports what it finds for each.
import ./genomes { Pair }
import ./names { Label }
import ./overlap { OverlapIndex }
import ./span { Span }
import ./subtract { Gaps }
import ./track { Feature, Run, Track }

pub type Query = scan(Track) | overlap(Pair) | subtract(Pair)

pub type Finding = itself | overlap(other: Feature, common: Span) | remainder(Span)

// One line of a query's result.
pub data Row { feature: Feature, finding: Finding }

pub fn Query.subject(self) -> read Track {
  match self {
    :scan(track) => track
    :overlap(pair) | :subtract(pair) => pair.subject
  }
}

// What a query works out once for a chromosome, so that each feature there is quick to answer.
pub type Finder = scan | overlap(Run, OverlapIndex) | subtract(Gaps)

pub fn Query.finder_for(self, chromosome: Label) -> Finder {
  match self {
    :scan(_) => :scan
    :overlap(pair) => {
      others = pair.other.on(chromosome)
      :overlap(others, OverlapIndex(others.spans()))
    }
    :subtract(pair) => :subtract(Gaps(pair.other.on(chromosome).spans()))
  }
}

pub fn Finder.find(self, feature: Feature) -> List<Finding> {
  match self {
    :scan => [:itself]
    :overlap(others, index) => index.overlapping(feature.span).map(at => {
      other = others.at(at)
      Finding.overlap(other, feature.span.clip_to(other.span))
    })
    :subtract(gaps) => gaps.within(feature.span).map(left => Finding.remainder(left))
  }
}
