// A track is a set of features on one version of a genome. It never changes once it's made.
import ./filters
import ./names { Label, Name }
import ./paged { Paged }
import ./span { Span }

// The direction in which a feature is read.
pub table Strand | symbol: Str {
  plus           | "+"
  minus          | "-"
  unstranded     | "."
}

pub fn Strand.opposite(self) -> Strand {
  match self {
    :plus => :minus
    :minus => :plus
    :unstranded => :unstranded
  }
}

pub data Feature { chromosome: Label, span: Span, name: Label, strand: Strand }

// The features are in order of chromosome, start and end. Ties stay in the order they were given.
pub type Track { pub readonly genome: Name, pub readonly features: Paged<Feature> }

// This isn't a claim of the type, because `restore` would then have to read every feature.
pub spec fn Track.is_in_order(self) -> Bool {
  features = @features.items()
  every later in 0..features.size {
    every earlier in 0..later { may_precede(features[earlier], features[later]) }
  }
}

spec fn may_precede(one: Feature, other: Feature) -> Bool {
  one.chromosome < other.chromosome
    or (one.chromosome == other.chromosome and one.span.start <= other.span.start)
}

spec fn are_ends_in_order(one: Feature, next: Feature) -> Bool {
  one.chromosome != next.chromosome
    or one.span.start != next.span.start
    or one.span.end <= next.span.end
}

// Features with the same chromosome, start and end are in the order that they have in `given`.
pub spec fn Track.keeps_ties_of(self, given: [Feature]) -> Bool {
  keeps_ties(@features.items(), given, (one, other) => {
    (one.chromosome, one.span.start, one.span.end)
      < (other.chromosome, other.span.start, other.span.end)
  })
}

pub fn Track.new(genome: Name, take features: List<Feature>) -> Track {
  claim result.genome == genome and result.is_in_order()

  // No query depends on the order of ends, but clients are promised it.
  claim every at in 1..result.features.items().size {
    are_ends_in_order(result.features.items()[at - 1], result.features.items()[at])
  }

  // No feature is lost or repeated.
  claim is_permutation(result.features.items(), old features)
  claim result.keeps_ties_of(old features)

  features.sort_by(feature => (feature.chromosome[..], feature.span.start, feature.span.end))
  Track { genome, features: Paged(features) }
}

// Takes the pages of a track that was saved, which are in order already.
pub fn restore(genome: Name, pages: List<Frozen<List<Feature>>>) -> Track {
  Track { genome, features: paged.from_pages(pages) }
}

pub spec fn Track.features_on(self, chromosome: Label) -> [Feature] {
  @features.items().filter(feature => feature.chromosome == chromosome)
}

// A track's features on one chromosome.
pub type Run { features: Paged<Feature>, first: Int, end: Int }
  claim 0 <= @first <= @end <= @features.items().size

pub spec fn Run.items(self) -> [Feature] { @features.items()[@first..@end] }

pub fn Track.on(self, chromosome: Label) -> Run {
  // It picks out every feature on the chromosome once, and none from another.
  claim if @is_in_order() { result.items() == @features_on(chromosome) }

  first = @features.partition_point(feature => feature.chromosome < chromosome)
  end = @features.partition_point(feature => feature.chromosome <= chromosome)
  if end < first { panic("a track's features are in order") }
  prove if @is_in_order() { @features.items()[first..end] == @features_on(chromosome) } by {
    filters.keeps_range(@features.items(), first, end, feature => feature.chromosome == chromosome)
  }

  Run { features: @features, first, end }
}

pub fn Run.at(self, index: Int) -> read Feature {
  claim if 0 <= index < @items().size { result == @items()[index] }

  @features.at(@first + index)
}

pub fn Run.spans(self) -> List<Span> {
  claim result == @items().map(feature => feature.span)

  @features.map_range(@first, @end, feature => feature.span)
}
