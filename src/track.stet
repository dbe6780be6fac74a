// A track is a set of features on one version of a genome. It never changes once it's made.
import ./names { Label, Name }
import ./paged { Paged }
import ./span { Span }

// The direction in which a feature is read.
pub table Strand | symbol: Str {
  plus           | "+"
  minus          | "-"
  unstranded     | "."
}

pub fn Strand.opposite(self) -> Strand {
  match self {
    :plus => :minus
    :minus => :plus
    :unstranded => :unstranded
  }
}

pub data Feature { chromosome: Label, span: Span, name: Label, strand: Strand }

// The features are in order of chromosome, start and end. Ties stay in the order they were given.
pub type Track { pub readonly genome: Name, pub readonly features: Paged<Feature> }

pub fn Track.new(genome: Name, take features: List<Feature>) -> Track {
  features.sort_by(feature => (feature.chromosome[..], feature.span.start, feature.span.end))
  Track { genome, features: Paged(features) }
}

// Takes the pages of a track that was saved, which are in order already.
pub fn restore(genome: Name, pages: List<Frozen<List<Feature>>>) -> Track {
  Track { genome, features: paged.from_pages(pages) }
}

// A track's features on one chromosome.
pub type Run { features: Paged<Feature>, first: Int, end: Int }

pub fn Track.on(self, chromosome: Label) -> Run {
  Run {
    features: @features,
    first: @features.partition_point(feature => feature.chromosome < chromosome),
    end: @features.partition_point(feature => feature.chromosome <= chromosome),
  }
}

pub fn Run.at(self, index: Int) -> read Feature { @features.at(@first + index) }

pub fn Run.spans(self) -> List<Span> { @features.map_range(@first, @end, feature => feature.span) }
