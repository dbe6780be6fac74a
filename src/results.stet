// Turns a query's result into features, so that it can be saved as a track.
import ./cursor { Cursor }
import ./query { Query, Row }
import ./room
import ./track { Feature }

// Numbers of positions, over all the features of a translation.
pub data Tally { mapped: Int = 0, ambiguous: Int = 0, lost: Int = 0 }

pub data Results { features: List<Feature> = [], tally: Tally = Tally {} }

// Runs the whole query. It fails rather than return part of the result.
pub fn collect(query: Query, max_features: Int) -> Results {
  var cursor = Cursor(query), results = Results {}
  while cursor.next_row() is some(row) {
    results.tally.count(row)
    feature = feature_of(row) else continue
    room.check_for_row(results.features.size, max_features)
    results.features.push(feature)
  }

  results
}

fn feature_of(row: Row) -> Feature? {
  match row.finding {
    :itself => row.feature
    :overlap(_, span) | :remainder(span) => Feature { ..row.feature, span }
    :upstream(other, _) => other
    :nothing_upstream | :no_direction => none
    :piece(piece, _, _) => match piece.fate {
      :mapped(route) => route.carry(row.feature, piece.span)
      :ambiguous | :lost => none
    }
  }
}

fn Tally.count(edit self, row: Row) {
  :piece(piece, _, _) = row.finding else return
  match piece.fate {
    :mapped(_) => @mapped += piece.span.size()
    :ambiguous => @ambiguous += piece.span.size()
    :lost => @lost += piece.span.size()
  }
}
