// Decides whether a feature can be carried whole to the new version, and where to.
part proofs/lift

import ./alignment { Block, Route }
import ./chart { Chart, Fate, Piece }
import ./names { Label }
import ./span { Span }
import ./track { Feature }

pub type Percent = Int where 1 <= it <= 100

// A feature's mapped positions are grouped by where they go.
pub data Group { chromosome: Label, is_reversed: Bool }

// Numbers of a feature's positions. Its largest group's are kept, and the other groups' are stray.
pub data Counts { kept: Int, stray: Int, ambiguous: Int, lost: Int }

pub type Reason = unmapped | partial | split | shuffled | stretched

pub type Verdict = lifted(Group, stretch: Span) | rejected(Reason)

pub data Outcome { counts: Counts, verdict: Verdict }

// ## What a lift has to be
// This is in terms of single positions, each of which has the fate that a translation gives it.

spec fn fate_at(blocks: [Block], position: Int) -> Fate {
  claim every fate: Fate { chart.has_fate(blocks, position, fate) == (fate == result) }

  first = blocks.first_where(block => block.span.holds(position)) else return :lost
  agree = every block in blocks { not block.span.holds(position) or block.route == first.route }
  if agree { :mapped(first.route) } else { :ambiguous }
}

// The kinds of position that are counted.
spec type Kind = mapped | ambiguous | lost | member(Group)

spec fn Kind.includes(self, fate: Fate) -> Bool {
  match self {
    :mapped => fate is :mapped(_)
    :ambiguous => fate is :ambiguous
    :lost => fate is :lost
    :member(group) => fate is :mapped(route)
      and route.chromosome == group.chromosome
      and route.is_reversed == group.is_reversed
  }
}

spec fn number_of(kind: Kind, feature: Span, blocks: [Block]) -> Int {
  range_list(feature.start, feature.end).count(position => kind.includes(fate_at(blocks, position)))
}

spec fn Counts.are_right(self, feature: Span, blocks: [Block]) -> Bool {
  @kept + @stray == number_of(:mapped, feature, blocks)
    and @ambiguous == number_of(:ambiguous, feature, blocks)
    and @lost == number_of(:lost, feature, blocks)
    and @kept + @stray + @ambiguous + @lost == feature.size()
    and (every group: Group { number_of(:member(group), feature, blocks) <= @kept })
    and (@kept == 0 or any group: Group { number_of(:member(group), feature, blocks) == @kept })
}

// The new place of a position, if it's one of the feature's and is in this group.
spec fn Group.place_of(self, position: Int, feature: Span, blocks: [Block]) -> Int? {
  fate = fate_at(blocks, position)
  :mapped(route) = fate else return none
  if feature.holds(position) and Kind.member(self).includes(fate) {
    route.send(position)
  } else {
    none
  }
}

spec fn Group.is_in_order(self, feature: Span, blocks: [Block]) -> Bool {
  every later in feature.start..feature.end {
    every earlier in feature.start..later {
      if @place_of(earlier, feature, blocks) is some(one)
          and @place_of(later, feature, blocks) is some(other) {
        if @is_reversed { one > other } else { one < other }
      }
    }
  }
}

// The stretch holds all of the group's new places, and begins and ends on one.
spec fn Group.spans(self, stretch: Span, feature: Span, blocks: [Block]) -> Bool {
  (every position in feature.start..feature.end {
    if @place_of(position, feature, blocks) is some(place) { stretch.holds(place) }
  })
    and @reaches(stretch.start, feature, blocks)
    and @reaches(stretch.end - 1, feature, blocks)
}

spec fn Group.reaches(self, place: Int, feature: Span, blocks: [Block]) -> Bool {
  any position in feature.start..feature.end { @place_of(position, feature, blocks) == place }
}

spec fn is_tie(size: Int, feature: Span, blocks: [Block]) -> Bool {
  any one: Group {
    any other: Group {
      one != other
        and number_of(:member(one), feature, blocks) == size
        and number_of(:member(other), feature, blocks) == size
    }
  }
}

// The verdict is the first that applies, of those in README.md.
pub spec fn Outcome.is_right(self, feature: Span, blocks: [Block], percent: Int) -> Bool {
  kept = @counts.kept
  mapped = kept + @counts.stray
  is_split = 100 * kept < percent * feature.size() or is_tie(kept, feature, blocks)
  @counts.are_right(feature, blocks)
    and if mapped == 0 {
      @verdict == :rejected(:unmapped)
    } else if 100 * mapped < percent * feature.size() {
      @verdict == :rejected(:partial)
    } else if is_split {
      @verdict == :rejected(:split)
    } else {
      any group: Group {
        number_of(:member(group), feature, blocks) == kept and group.gets(@verdict, feature, blocks)
      }
    }
}

spec fn Group.gets(self, verdict: Verdict, feature: Span, blocks: [Block]) -> Bool {
  if not @is_in_order(feature, blocks) { return verdict == :rejected(:shuffled) }
  any stretch: Span {
    @spans(stretch, feature, blocks)
      and if stretch.size() > 2 * feature.size() {
        verdict == :rejected(:stretched)
      } else {
        verdict == :lifted(self, stretch)
      }
  }
}

// ## Judging a feature

pub fn judge(feature: Span, chart: Chart, percent: Percent) -> Outcome {
  claim result.is_right(feature, chart.blocks, percent)

  // **Lifting.** What's lifted really is the feature: enough of it, in order, and from end to end.
  claim if result.verdict is :lifted(group, stretch) {
    100 * number_of(:member(group), feature, chart.blocks) >= percent * feature.size()
      and group.is_in_order(feature, chart.blocks)
      and group.spans(stretch, feature, chart.blocks)
  }

  pieces = chart.translate(feature)
  proof counts_agree(pieces, feature, chart.blocks)
  Census { sizes, mapped, ambiguous, lost } = count(pieces)
  largest = find_largest(sizes) else {
    counts = Counts { kept: 0, stray: 0, ambiguous, lost }
    return Outcome { counts, verdict: :rejected(:unmapped) }
  }

  proof ties_agree(sizes, largest, feature, chart.blocks)
  verdict: Verdict = if is_under(mapped, feature, percent) {
    :rejected(:partial)
  } else if is_under(largest.size, feature, percent) or largest.is_tied {
    :rejected(:split)
  } else {
    place(feature, pieces, largest.group, chart.blocks)
  }

  counts = Counts { kept: largest.size, stray: mapped - largest.size, ambiguous, lost }
  Outcome { counts, verdict }
}

fn is_under(positions: Int, feature: Span, percent: Percent) -> Bool {
  100 * positions < percent * feature.size()
}

fn group_of(route: Route) -> Group {
  Group { chromosome: route.chromosome, is_reversed: route.is_reversed }
}

// Numbers of positions, in each group and with each fate.
data Census { sizes: Map<Group, Int> = Map(), mapped: Int = 0, ambiguous: Int = 0, lost: Int = 0 }

fn count(pieces: [Piece]) -> Census {
  claim result.is_of(pieces)

  var census = Census {}
  for at, piece in pieces {
    invariant census.is_of(pieces[..at])

    size = piece.span.size()
    match piece.fate {
      :mapped(route) => {
        census.sizes.get_or_insert(group_of(route), 0) += size
        census.mapped += size
      }
      :ambiguous => census.ambiguous += size
      :lost => census.lost += size
    }
  }

  census
}

data Largest { group: Group, size: Int, is_tied: Bool }

fn find_largest(sizes: Map<Group, Int>) -> Largest? {
  claim (result is none) == sizes.is_empty()
  claim if result is some(found) {
    sizes.get(found.group) == found.size
      and (every _, size in sizes { size <= found.size })
      and found.is_tied == any group, size in sizes { size == found.size and group != found.group }
  }

  var largest: Largest? = none
  for group, size in sizes {
    invariant if largest is some(so_far) { not _rest.has(so_far.group) }

    if edit largest is some(best) and size <= best.size {
      if size == best.size { best.is_tied = true }
    } else {
      largest = Largest { group, size, is_tied: false }
    }
  }

  largest
}

// Applies the rules about where the kept group's positions go.
fn place(feature: Span, pieces: [Piece], kept: Group, blocks: ProofOnly<List<Block>>) -> Verdict {
  proved require chart.tile(pieces, feature.start, feature.end) and chart.are_right(pieces, blocks)
  claim kept.gets(result, feature, blocks)

  var reached: Span? = none
  for at, piece in pieces {
    invariant has_reached(
      reached,
      kept,
      if at == 0 { feature.start } else { pieces[at - 1].span.end },
      feature,
      blocks,
    )

    prove every position in piece.span.start..piece.span.end {
      fate_at(blocks, position) == piece.fate
    }

    :mapped(route) = piece.fate else continue
    if route.chromosome != kept.chromosome or route.is_reversed != kept.is_reversed { continue }
    image = route.image(piece.span)
    proof takes_piece(reached, kept, piece.span, route, image, feature, blocks)
    reached = match reached {
      none => image
      some(span) => extend(span, image, kept.is_reversed) else return :rejected(:shuffled)
    }
  }

  stretch = reached else panic("the kept group has a piece")
  if stretch.size() > 2 * feature.size() { :rejected(:stretched) } else { :lifted(kept, stretch) }
}

// Returns none unless `next` lies wholly beyond `stretch`, in the direction that it's growing in.
fn extend(stretch: Span, next: Span, is_reversed: Bool) -> Span? {
  (lower, upper) = if is_reversed { (next, stretch) } else { (stretch, next) }
  if lower.end <= upper.start { Span { start: lower.start, end: upper.end } } else { none }
}

// The feature as it is on the new version, once it's lifted with this group.
pub fn Group.carry(self, feature: Feature, stretch: Span) -> Feature {
  claim result.chromosome == @chromosome and result.span == stretch and result.name == feature.name
  claim match (@is_reversed, feature.strand) {
    (true, :plus) => result.strand == :minus
    (true, :minus) => result.strand == :plus
    else => result.strand == feature.strand
  }

  Feature {
    chromosome: @chromosome,
    span: stretch,
    name: feature.name,
    strand: if @is_reversed { feature.strand.opposite() } else { feature.strand },
  }
}
