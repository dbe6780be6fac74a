// Decides whether a feature can be carried whole to the new version, and where to.
import ./alignment { Route }
import ./chart { Piece }
import ./names { Label }
import ./span { Span }
import ./track { Feature }

pub type Percent = Int where 1 <= it <= 100

// A feature's mapped positions are grouped by where they go.
pub data Group { chromosome: Label, is_reversed: Bool }

// Numbers of a feature's positions. Its largest group's are kept, and the other groups' are stray.
pub data Counts { kept: Int, stray: Int, ambiguous: Int, lost: Int }

pub type Reason = unmapped | partial | split | shuffled | stretched

pub type Verdict = lifted(Group, stretch: Span) | rejected(Reason)

pub data Outcome { counts: Counts, verdict: Verdict }

// `pieces` is the translation of `feature`.
pub fn judge(feature: Span, pieces: [Piece], percent: Percent) -> Outcome {
  Census { sizes, mapped, ambiguous, lost } = count(pieces)
  largest = find_largest(sizes) else {
    counts = Counts { kept: 0, stray: 0, ambiguous, lost }
    return Outcome { counts, verdict: :rejected(:unmapped) }
  }

  verdict: Verdict = if is_under(mapped, feature, percent) {
    :rejected(:partial)
  } else if is_under(largest.size, feature, percent) or largest.is_tied {
    :rejected(:split)
  } else {
    place(feature, pieces, largest.group)
  }

  counts = Counts { kept: largest.size, stray: mapped - largest.size, ambiguous, lost }
  Outcome { counts, verdict }
}

fn is_under(positions: Int, feature: Span, percent: Percent) -> Bool {
  100 * positions < percent * feature.size()
}

fn group_of(route: Route) -> Group {
  Group { chromosome: route.chromosome, is_reversed: route.is_reversed }
}

// Numbers of positions, in each group and with each fate.
data Census { sizes: Map<Group, Int> = Map(), mapped: Int = 0, ambiguous: Int = 0, lost: Int = 0 }

fn count(pieces: [Piece]) -> Census {
  var census = Census {}
  for piece in pieces {
    size = piece.span.size()
    match piece.fate {
      :mapped(route) => {
        census.sizes.get_or_insert(group_of(route), 0) += size
        census.mapped += size
      }
      :ambiguous => census.ambiguous += size
      :lost => census.lost += size
    }
  }

  census
}

data Largest { group: Group, size: Int, is_tied: Bool }

fn find_largest(sizes: Map<Group, Int>) -> Largest? {
  var largest: Largest? = none
  for group, size in sizes {
    if edit largest is some(best) and size <= best.size {
      if size == best.size { best.is_tied = true }
    } else {
      largest = Largest { group, size, is_tied: false }
    }
  }

  largest
}

// Applies the rules about where the kept group's positions go.
fn place(feature: Span, pieces: [Piece], kept: Group) -> Verdict {
  var reached: Span? = none
  for piece in pieces {
    :mapped(route) = piece.fate else continue
    if route.chromosome != kept.chromosome or route.is_reversed != kept.is_reversed { continue }
    image = route.image(piece.span)
    reached = match reached {
      none => image
      some(span) => extend(span, image, kept.is_reversed) else return :rejected(:shuffled)
    }
  }

  stretch = reached else panic("the kept group has a piece")
  if stretch.size() > 2 * feature.size() { :rejected(:stretched) } else { :lifted(kept, stretch) }
}

// Returns none unless `next` lies wholly beyond `stretch`, in the direction that it's growing in.
fn extend(stretch: Span, next: Span, is_reversed: Bool) -> Span? {
  (lower, upper) = if is_reversed { (next, stretch) } else { (stretch, next) }
  if lower.end <= upper.start { Span { start: lower.start, end: upper.end } } else { none }
}

// The feature as it is on the new version, once it's lifted with this group.
pub fn Group.carry(self, feature: Feature, stretch: Span) -> Feature {
  Feature {
    chromosome: @chromosome,
    span: stretch,
    name: feature.name,
    strand: if @is_reversed { feature.strand.opposite() } else { feature.strand },
  }
}
