// Turns a query's result into features, so that it can be saved as a track.
import ./answers { Answer }
import ./cursor { Cursor }
import ./query { Query, Row }
import ./room
import ./track { Feature }

// Numbers of positions, over all the features of a translation.
pub data Tally { mapped: Int = 0, ambiguous: Int = 0, lost: Int = 0 }

pub data Results {
  features: List<Feature>,
  tally: Tally,
  answered: ProofOnly<List<Answer>>,  // what the query found
}

// ## What has to be saved

spec fn is_kept(row: Row) -> Bool {
  match row.finding {
    :itself | :overlap(_, _) | :remainder(_) | :upstream(_, _) => true
    :nothing_upstream | :no_direction => false
    :piece(piece, _, _) => piece.fate is :mapped(_)
  }
}

spec fn is_kept_as(row: Row, saved: Feature) -> Bool {
  match row.finding {
    :itself => saved == row.feature
    :overlap(_, span) | :remainder(span) => saved == Feature { ..row.feature, span }
    :upstream(other, _) => saved == other
    :nothing_upstream | :no_direction => false
    :piece(piece, _, _) =>
      piece.fate is :mapped(route) and route.carries(row.feature, piece.span, saved)
  }
}

spec fn are_kept_as(rows: [Row], saved: [Feature]) -> Bool {
  kept = rows.filter(row => is_kept(row))
  saved.size == kept.size and every at in 0..kept.size { is_kept_as(kept[at], saved[at]) }
}

spec fn mapped_in(row: Row) -> Int {
  if row.finding is :piece(piece, _, _) and piece.fate is :mapped(_) {
    piece.span.size()
  } else {
    0
  }
}

spec fn ambiguous_in(row: Row) -> Int {
  if row.finding is :piece(piece, _, _) and piece.fate is :ambiguous {
    piece.span.size()
  } else {
    0
  }
}

spec fn lost_in(row: Row) -> Int {
  if row.finding is :piece(piece, _, _) and piece.fate is :lost { piece.span.size() } else { 0 }
}

spec fn Tally.counts(self, rows: [Row]) -> Bool {
  @mapped == rows.sum(row => mapped_in(row))
    and @ambiguous == rows.sum(row => ambiguous_in(row))
    and @lost == rows.sum(row => lost_in(row))
}

// ## Collecting

// Runs the whole query. It fails rather than return part of the result.
pub fn collect(query: Query, max_features: Int) -> Results {
  // **Saving.** Every row is kept or left out as README.md says, and every piece is counted.
  claim if succeeds {
    answers.are_all_answers(query, result.answered)
      and are_kept_as(answers.rows_of(result.answered), result.features)
      and result.tally.counts(answers.rows_of(result.answered))
  }

  var cursor = Cursor(query), features = List<Feature>(), tally = Tally {}
  loop {
    invariant identical(cursor.query, query)
    invariant are_kept_as(cursor.given, features) and tally.counts(cursor.given)

    row = cursor.next_row() else return Results { features, tally, answered: cursor.answered }
    tally.count(row)
    feature = feature_of(row) else continue
    room.check_for_row(features.size, max_features)
    features.push(feature)
  }
}

fn feature_of(row: Row) -> Feature? {
  claim if result is some(saved) {
    is_kept(row) and is_kept_as(row, saved)
  } else {
    not is_kept(row)
  }

  match row.finding {
    :itself => row.feature
    :overlap(_, span) | :remainder(span) => Feature { ..row.feature, span }
    :upstream(other, _) => other
    :nothing_upstream | :no_direction => none
    :piece(piece, _, _) => match piece.fate {
      :mapped(route) => route.carry(row.feature, piece.span)
      :ambiguous | :lost => none
    }
  }
}

fn Tally.count(edit self, row: Row) {
  :piece(piece, _, _) = row.finding else return
  match piece.fate {
    :mapped(_) => @mapped += piece.span.size()
    :ambiguous => @ambiguous += piece.span.size()
    :lost => @lost += piece.span.size()
  }
}
