// An alignment says where stretches of one genome version lie in another.
import ./filters
import ./names { Label, Name }
import ./paged { Paged }
import ./span { max_position, Span }
import ./track { Feature }

// How a block's positions are renumbered. Two blocks agree about a position, and its direction,
// only if they have the same route.
pub data Route { chromosome: Label, is_reversed: Bool, offset: Offset }

type Offset = Int where -max_position <= it <= 2 * max_position

pub spec fn Route.send(self, position: Int) -> Int {
  if @is_reversed { @offset - 1 - position } else { @offset + position }
}

// Where a stretch of a block that has this route ends up.
pub fn Route.image(self, span: Span) -> Span {
  claim every position: Int { result.holds(@send(position)) == span.holds(position) }
  claim result.size() == span.size()

  if @is_reversed {
    Span { start: @offset - span.end, end: @offset - span.start }
  } else {
    Span { start: @offset + span.start, end: @offset + span.end }
  }
}

// Moves `part` of a feature to the new version. A reversed section is read the other way there.
pub fn Route.carry(self, feature: Feature, part: Span) -> Feature {
  claim @carries(feature, part, result)

  Feature {
    chromosome: @chromosome,
    span: @image(part),
    name: feature.name,
    strand: if @is_reversed { feature.strand.opposite() } else { feature.strand },
  }
}

pub spec fn Route.carries(self, feature: Feature, part: Span, moved: Feature) -> Bool {
  moved.chromosome == @chromosome
    and moved.name == feature.name
    and moved.span.size() == part.size()
    and (every position: Int { moved.span.holds(@send(position)) == part.holds(position) })
    and match (@is_reversed, feature.strand) {
      (true, :plus) => moved.strand == :minus
      (true, :minus) => moved.strand == :plus
      else => moved.strand == feature.strand
    }
}

// A stretch of the old version that's found, without gaps, in the new one.
pub data Block { chromosome: Label, span: Span, route: Route }

pub fn route_between(source: Span, chromosome: Label, target: Span, is_reversed: Bool) -> Route {
  require source.size() == target.size()
  claim result.chromosome == chromosome and result.is_reversed == is_reversed

  // **Reversal.** A reversed block's first position goes to its target's last, and so on inward.
  claim every step: Int {
    result.send(source.start + step)
      == if is_reversed { target.end - 1 - step } else { target.start + step }
  }

  offset = if is_reversed { target.end + source.start } else { target.start - source.start }
  Route { chromosome, is_reversed, offset }
}

// The blocks are in order of their chromosome and start in the old version, and may overlap.
pub type Alignment {
  pub readonly from: Name,
  pub readonly to: Name,
  pub readonly blocks: Paged<Block>,
}

// This isn't a claim of the type, because `restore` would then have to read every block.
pub spec fn Alignment.is_in_order(self) -> Bool {
  blocks = @blocks.items()
  every later in 0..blocks.size {
    every earlier in 0..later { may_precede(blocks[earlier], blocks[later]) }
  }
}

spec fn may_precede(one: Block, other: Block) -> Bool {
  one.chromosome < other.chromosome
    or (one.chromosome == other.chromosome and one.span.start <= other.span.start)
}

pub fn Alignment.new(from: Name, to: Name, take blocks: List<Block>) -> Alignment {
  claim result.from == from and result.to == to and result.is_in_order()

  // No block is lost or repeated.
  claim is_permutation(result.blocks.items(), old blocks)

  blocks.sort_by(block => (block.chromosome[..], block.span.start))
  Alignment { from, to, blocks: Paged(blocks) }
}

pub spec fn Alignment.blocks_on(self, chromosome: Label) -> [Block] {
  @blocks.items().filter(block => block.chromosome == chromosome)
}

pub fn Alignment.on(self, chromosome: Label) -> List<Block> {
  // It picks out every block on the chromosome once, and none from another.
  claim if @is_in_order() { result == @blocks_on(chromosome) }

  first = @blocks.partition_point(block => block.chromosome < chromosome)
  end = @blocks.partition_point(block => block.chromosome <= chromosome)
  prove if @is_in_order() {
    first <= end and @blocks.items()[first..end] == @blocks_on(chromosome)
  } by {
    filters.keeps_range(@blocks.items(), first, end, block => block.chromosome == chromosome)
  }

  @blocks.map_range(first, end, block => block)
}

// Takes the pages of an alignment that was saved, which are in order already.
pub fn restore(from: Name, to: Name, pages: List<Frozen<List<Block>>>) -> Alignment {
  Alignment { from, to, blocks: paged.from_pages(pages) }
}
