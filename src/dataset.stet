// What a researcher keeps under a name, and the parts in which it's saved.
import ./alignment { Alignment, Block }
import ./names { Name }
import ./track { Feature, Track }

pub type Dataset = track(Track) | alignment(Alignment)

// What a dataset is, without its rows.
pub type Kind = track(genome: Name) | alignment(from: Name, to: Name)

pub type Page = features(Frozen<List<Feature>>) | blocks(Frozen<List<Block>>)

pub fn Kind.describe(self) -> Text {
  match self {
    :track(genome) => "track {genome}"
    :alignment(from, to) => "alignment {from} {to}"
  }
}

pub fn Dataset.kind(self) -> Kind {
  match self {
    :track(track) => :track(track.genome)
    :alignment(alignment) => :alignment(alignment.from, alignment.to)
  }
}

pub fn Dataset.size(self) -> Int {
  match self {
    :track(track) => track.features.size()
    :alignment(alignment) => alignment.blocks.size()
  }
}

pub fn Dataset.pages(self) -> List<Page> {
  match self {
    :track(track) => track.features.to_pages().map(page => Page.features(page))
    :alignment(alignment) => alignment.blocks.to_pages().map(page => Page.blocks(page))
  }
}

pub fn restore(kind: Kind, pages: [Page]) -> Dataset {
  match kind {
    :track(genome) => :track(track.restore(genome, pages.map(page => page.as_features())))
    :alignment(from, to) => {
      :alignment(alignment.restore(from, to, pages.map(page => page.as_blocks())))
    }
  }
}

// A dataset that's restored from its kind and its pages has the same versions and the same rows.
pub fn is_restored_whole(saved: Dataset) -> ProofOnly<Bool> {
  claim result

  restored = restore(saved.kind(), saved.pages())
  proof_only(
    match (saved, restored) {
      (:track(was), :track(now)) =>
        now.genome == was.genome and now.features.items() == was.features.items()
      (:alignment(was), :alignment(now)) =>
        now.from == was.from and now.to == was.to and now.blocks.items() == was.blocks.items()
      else => false
    }
  )
}

pub fn Page.size(self) -> Int {
  match self {
    :features(features) => features.value.size
    :blocks(blocks) => blocks.value.size
  }
}

fn Page.as_features(self) -> Frozen<List<Feature>> {
  :features(features) = self else panic("a track's pages hold features")
  features
}

fn Page.as_blocks(self) -> Frozen<List<Block>> {
  :blocks(blocks) = self else panic("an alignment's pages hold blocks")
  blocks
}
