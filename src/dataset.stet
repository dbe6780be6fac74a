// What a researcher keeps under a name, and the parts in which it's saved.
import ./names { Name }
import ./track { Feature, Track }

pub type Dataset = track(Track)

// What a dataset is, without its rows.
pub type Kind = track(genome: Name)

pub type Page = features(Frozen<List<Feature>>)

pub fn Kind.describe(self) -> Text {
  match self {
    :track(genome) => "track {genome}"
  }
}

pub fn Dataset.kind(self) -> Kind {
  match self {
    :track(track) => :track(track.genome)
  }
}

pub fn Dataset.size(self) -> Int {
  match self {
    :track(track) => track.features.size()
  }
}

pub fn Dataset.pages(self) -> List<Page> {
  match self {
    :track(track) => track.features.pages.map(page => Page.features(page))
  }
}

pub fn restore(kind: Kind, pages: [Page]) -> Dataset {
  match kind {
    :track(genome) => :track(track.restore(genome, pages.map(page => page.as_features())))
  }
}

fn Page.as_features(self) -> Frozen<List<Feature>> {
  match self {
    :features(features) => features
  }
}
