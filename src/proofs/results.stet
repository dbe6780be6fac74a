// Gets from what's known of each row of a translation or a lift to what's claimed of the whole
// track.
part of results

proof fn accounts_for_translation(
  query: Query,
  selection: Selection,
  answered: [Answer],
  saved: [Feature],
) {
  require answers.are_all_answers(query, answered),
    are_kept_as(answers.rows_of(answered), selection, saved)
  require selection is :found or query is :lift(_, _)
  claim if query is :translate(translation) and answers.reads_in_order(query) {
    adds_up(translation, answers.rows_of(answered), saved)
      and has_every_mapped(saved, translation)
      and has_only_mapped(saved, translation)
  }

  if query is :translate(translation) and answers.reads_in_order(query) {
    totals_add_up(translation, answered, saved)
    nothing_is_missing(translation, answered, saved)
    nothing_is_made_up(translation, answered, saved)
  }
}

spec fn adds_up(translation: Translation, rows: [Row], saved: [Feature]) -> Bool {
  mapped = rows.sum(row => mapped_in(row))
  left_out = rows.sum(row => ambiguous_in(row)) + rows.sum(row => lost_in(row))
  mapped + left_out == length_of(translation.subject.features.items())
    and length_of(saved) == mapped
}

spec fn is_translated(translation: Translation, answered: [Answer], saved: [Feature]) -> Bool {
  translation.alignment.is_in_order()
    and answers.are_all_answers(:translate(translation), answered)
    and are_kept_as(answers.rows_of(answered), :found, saved)
}

spec fn size_of_piece(row: Row) -> Int { mapped_in(row) + ambiguous_in(row) + lost_in(row) }

proof fn totals_add_up(translation: Translation, answered: [Answer], saved: [Feature]) {
  require is_translated(translation, answered, saved)
  claim adds_up(translation, answers.rows_of(answered), saved)

  rows = answers.rows_of(answered)
  prove every answer in answered {
    answers.is_answer(:translate(translation), answer.feature, answer.findings)
  }

  pieces_add_up(translation, answered)
  prove answered.map(answer => answer.feature) == translation.subject.features.items()
  prove rows.sum(row => size_of_piece(row)) == length_of(translation.subject.features.items())
  kept_pieces_add_up(rows, saved)
}

proof fn pieces_add_up(translation: Translation, answered: [Answer]) {
  require every answer in answered {
    answers.is_answer(:translate(translation), answer.feature, answer.findings)
  }

  claim answers.rows_of(answered).sum(row => size_of_piece(row))
    == answered.sum(answer => answer.feature.span.size())
  claim every row in answers.rows_of(answered) { row.finding is :piece(_, _, _) }

  last = answered.last() else return
  earlier = answered[..answered.size - 1]
  pieces_add_up(translation, earlier)
  prove answers.rows_of(answered) == answers.rows_of(earlier) + last.rows()
  pieces = answers.pieces_in(last.findings)
  pieces_line_up(translation, last)
  chart.adds_up(pieces, last.feature.span.start, last.feature.span.end)
  prove last.rows().map(row => size_of_piece(row))
    == pieces.map(piece => piece.span.end - piece.span.start)
}

proof fn kept_pieces_add_up(rows: [Row], saved: [Feature]) {
  require are_kept_as(rows, :found, saved), every row in rows { row.finding is :piece(_, _, _) }
  claim length_of(saved) == rows.sum(row => mapped_in(row))

  kept = rows.filter(row => is_kept(row, :found))
  prove saved.map(feature => feature.span.size()) == kept.map(row => mapped_in(row))
  filter_sum(rows, row => is_kept(row, :found), row => mapped_in(row))
}

proof fn pieces_line_up(translation: Translation, answer: Answer) {
  require answers.is_answer(:translate(translation), answer.feature, answer.findings)

  spec pieces = answers.pieces_in(answer.findings)
  claim pieces.size == answer.findings.size
  claim every at in 0..pieces.size {
    answer.findings[at] is :piece(piece, _, _) and piece == pieces[at]
  }
}

proof fn nothing_is_missing(translation: Translation, answered: [Answer], saved: [Feature]) {
  require is_translated(translation, answered, saved)
  claim has_every_mapped(saved, translation)

  features = translation.subject.features.items()
  prove every at in 0..features.size {
    every position: Int {
      every route: Route {
        if is_mapped(translation, features[at], position, route) {
          has_place(saved, features[at].name, route.chromosome, route.send(position))
        }
      }
    }
  } by {
    is_saved(translation, answered, saved, at, position, route)
  }
}

proof fn is_saved(
  translation: Translation,
  answered: [Answer],
  saved: [Feature],
  at: Int,
  position: Int,
  route: Route,
) {
  require is_translated(translation, answered, saved), 0 <= at < answered.size
  require is_mapped(translation, answered[at].feature, position, route)
  claim has_place(saved, answered[at].feature.name, route.chromosome, route.send(position))

  answer = answered[at]
  pieces = answers.pieces_in(answer.findings)
  pieces_line_up(translation, answer)
  prove any piece in pieces { piece.span.holds(position) } by {
    covers(pieces, answer.feature.span.start, answer.feature.span.end, position)
  }

  number = pieces.find_where(piece => piece.span.holds(position)) else return
  prove chart.has_fate(
    translation.alignment.blocks_on(answer.feature.chromosome),
    position,
    pieces[number].fate,
  )
  row = answer.rows()[number]
  prove answers.rows_of(answered).has(row)
  kept = answers.rows_of(answered).filter(other => is_kept(other, :found))
  prove kept.has(row)
  place = kept.find(row) else return
  prove route.carries(answer.feature, pieces[number].span, saved[place])
}

proof fn covers(pieces: [chart.Piece], start: Int, end: Int, position: Int) {
  require chart.tile(pieces, start, end)
  claim (start <= position < end) == any piece in pieces { piece.span.holds(position) }
  claim start <= end

  if pieces.last() is some(last) {
    covers(pieces[..pieces.size - 1], start, last.span.start, position)
  }
}

proof fn nothing_is_made_up(translation: Translation, answered: [Answer], saved: [Feature]) {
  require is_translated(translation, answered, saved)
  claim has_only_mapped(saved, translation)

  prove every at in 0..saved.size {
    every place in saved[at].span.start..saved[at].span.end {
      is_mapped_to(translation, saved[at], place)
    }
  } by {
    has_source(translation, answered, saved, at, place)
  }
}

proof fn has_source(
  translation: Translation,
  answered: [Answer],
  saved: [Feature],
  at: Int,
  place: Int,
) {
  require is_translated(translation, answered, saved),
    0 <= at < saved.size,
    saved[at].span.holds(place)
  claim is_mapped_to(translation, saved[at], place)

  row = answers.rows_of(answered).filter(other => is_kept(other, :found))[at]
  prove answers.rows_of(answered).has(row)
  prove any answer in answered { answer.rows().has(row) }
  answer = answered.first_where(other => other.rows().has(row)) else return
  number = answer.rows().find(row) else return
  pieces_line_up(translation, answer)
  pieces = answers.pieces_in(answer.findings)
  :mapped(route) = pieces[number].fate else return
  position = if route.is_reversed { route.offset - 1 - place } else { place - route.offset }
  prove route.send(position) == place
  prove pieces[number].span.holds(position)
  covers(pieces, answer.feature.span.start, answer.feature.span.end, position)
  prove is_mapped(translation, answer.feature, position, route)
  prove translation.subject.features.items().has(answer.feature)
}

proof fn accounts_for_lift(
  query: Query,
  selection: Selection,
  answered: [Answer],
  saved: [Feature],
) {
  require answers.are_all_answers(query, answered),
    are_kept_as(answers.rows_of(answered), selection, saved)

  spec rows = answers.rows_of(answered)
  claim if query is :lift(_, _) and answers.reads_in_order(query) {
    rows.count(row => is_judged(row, :found)) + rows.count(row => is_judged(row, :rejected))
        == answered.size
      and saved.size == rows.count(row => is_judged(row, selection))
  }

  if query is :lift(_, _) and answers.reads_in_order(query) { each_is_judged_once(answered) }
}

proof fn each_is_judged_once(answered: [Answer]) {
  require every answer in answered { answer.findings is [:judged(_)] }

  spec rows = answers.rows_of(answered)
  claim rows.count(row => is_judged(row, :found)) + rows.count(row => is_judged(row, :rejected))
    == answered.size
  claim every row in rows { row.finding is :judged(_) }

  last = answered.last() else return
  earlier = answered[..answered.size - 1]
  each_is_judged_once(earlier)
  prove last.rows() == [Row { feature: last.feature, finding: last.findings[0] }]
  prove rows == answers.rows_of(earlier) + last.rows()
}
