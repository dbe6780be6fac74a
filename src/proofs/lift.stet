// Gets from the pieces that the code looks at to the positions that the claims are about.
part of lift

// ## Counting

spec fn length_of(kind: Kind, pieces: [Piece]) -> Int {
  pieces.sum(piece => if kind.includes(piece.fate) { piece.span.end - piece.span.start } else { 0 })
}

spec fn Census.is_of(self, pieces: [Piece]) -> Bool {
  @mapped == length_of(:mapped, pieces)
    and @ambiguous == length_of(:ambiguous, pieces)
    and @lost == length_of(:lost, pieces)
    and @mapped + @ambiguous + @lost == pieces.sum(piece => piece.span.end - piece.span.start)
    and (every group: Group {
      (@sizes.get(group) else 0) == length_of(:member(group), pieces)
    })
    and (every _, size in @sizes { 0 < size <= @mapped })
    and @mapped >= 0
    and @sizes.is_empty() == (@mapped == 0)
}

proof fn counts_agree(pieces: [Piece], feature: Span, blocks: [Block]) {
  require chart.tile(pieces, feature.start, feature.end), chart.are_right(pieces, blocks)
  claim every kind: Kind { number_of(kind, feature, blocks) == length_of(kind, pieces) } by {
    count_agrees(kind, pieces, feature.start, feature.end, blocks)
  }
}

proof fn count_agrees(kind: Kind, pieces: [Piece], start: Int, end: Int, blocks: [Block]) {
  require chart.tile(pieces, start, end), chart.are_right(pieces, blocks)
  claim start <= end
  claim range_list(start, end).count(position => kind.includes(fate_at(blocks, position)))
    == length_of(kind, pieces)

  last = pieces.last() else return
  cut = last.span.start
  count_agrees(kind, pieces[..pieces.size - 1], start, cut, blocks)
  prove range_list(start, end) == range_list(start, cut) + range_list(cut, end)
  prove every position in cut..end { fate_at(blocks, position) == last.fate }
}

proof fn ties_agree(sizes: Map<Group, Int>, largest: Largest, feature: Span, blocks: [Block]) {
  require every group: Group {
    (sizes.get(group) else 0) == number_of(:member(group), feature, blocks)
  }

  require sizes.get(largest.group) == largest.size, largest.size > 0
  require largest.is_tied
    == any group, size in sizes { size == largest.size and group != largest.group }
  claim number_of(:member(largest.group), feature, blocks) == largest.size
  claim largest.is_tied == is_tie(largest.size, feature, blocks)

  prove every group, size in sizes { number_of(:member(group), feature, blocks) == size }
}

// ## Placing

// The group's positions before `end` are in order, and `reached` is their new stretch.
spec fn has_reached(
  reached: Span?,
  group: Group,
  end: Int,
  feature: Span,
  blocks: [Block],
) -> Bool {
  stretch = reached else return every position in feature.start..end {
    group.place_of(position, feature, blocks) is none
  }

  (every later in feature.start..end {
    every earlier in feature.start..later {
      if group.place_of(earlier, feature, blocks) is some(one)
          and group.place_of(later, feature, blocks) is some(other) {
        if group.is_reversed { one > other } else { one < other }
      }
    }
  })
    and (every position in feature.start..end {
      if group.place_of(position, feature, blocks) is some(place) { stretch.holds(place) }
    })
    and (any position in feature.start..end {
      group.place_of(position, feature, blocks) == stretch.start
    })
    and any position in feature.start..end {
      group.place_of(position, feature, blocks) == stretch.end - 1
    }
}

// The group's next piece either extends its stretch, or shows that it's out of order.
proof fn takes_piece(
  reached: Span?,
  group: Group,
  part: Span,
  route: Route,
  image: Span,
  feature: Span,
  blocks: [Block],
) {
  require has_reached(reached, group, part.start, feature, blocks)
  require feature.start <= part.start, part.end <= feature.end
  require route.is_reversed == group.is_reversed
  require every position in part.start..part.end {
    group.place_of(position, feature, blocks) == route.send(position)
  }

  require image.start == min(route.send(part.start), route.send(part.end - 1))
  require image.end - 1 == max(route.send(part.start), route.send(part.end - 1))
  claim match reached {
    none => has_reached(image, group, part.end, feature, blocks)
    some(stretch) => match extend(stretch, image, group.is_reversed) {
      some(longer) => has_reached(longer, group, part.end, feature, blocks)
      none => not group.is_in_order(feature, blocks)
    }
  }
}
