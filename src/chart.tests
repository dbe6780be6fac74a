fn route(offset: u8) -> Route { Route { chromosome: "chr1", is_reversed: false, offset } }

fn block(start: Position, end: Position, offset: u8) -> Block {
  Block { chromosome: "chr1", span: Span { start, end }, route: route(offset) }
}

fn piece(start: Position, end: Position, fate: Fate) -> Piece {
  Piece { span: Span { start, end }, fate }
}

const feature = Span { start: 5, end: 45 }

expect Chart([]).translate(feature) == [piece(5, 45, :lost)]

test "blocks that agree don't split a feature, whether they touch, overlap or repeat" {
  chart = Chart([block(0, 10, 1), block(10, 30, 1), block(10, 30, 1), block(20, 50, 1)])
  expect chart.translate(feature) == [piece(5, 45, :mapped(route(1)))]
}

test "blocks that disagree are ambiguous where they overlap, and not where they touch" {
  chart = Chart([block(0, 30, 1), block(10, 20, 2), block(15, 25, 3), block(30, 40, 4)])
  expect chart.translate(feature) == [
    piece(5, 10, :mapped(route(1))),
    piece(10, 25, :ambiguous),
    piece(25, 30, :mapped(route(1))),
    piece(30, 40, :mapped(route(4))),
    piece(40, 45, :lost),
  ]
}
