// Turns a query's result into features, so that it can be saved as a track.
part proofs/results

import ./answers { Answer }
import ./alignment { Route }
import ./chart
import ./cursor { Cursor }
import ./genomes { Translation }
import ./query { Query, Row, Selection }
import ./room { Room }
import ./track { Feature }

// A translation's numbers of positions, over all its features, or a lift's numbers of features.
pub data Tally {
  mapped: Int = 0,
  ambiguous: Int = 0,
  lost: Int = 0,
  lifted: Int = 0,
  rejected: Int = 0,
}

pub data Results {
  features: List<Feature>,
  tally: Tally,
  answered: ProofOnly<List<Answer>>,  // what the query found
}

// ## What has to be saved

spec fn is_kept(row: Row, selection: Selection) -> Bool {
  match row.finding {
    :itself | :overlap(_, _) | :remainder(_) | :upstream(_, _) => true
    :nothing_upstream | :no_direction => false
    :piece(piece, _, _) => piece.fate is :mapped(_)
    :judged(outcome) => (outcome.verdict is :lifted(_, _)) == (selection is :found)
  }
}

spec fn is_kept_as(row: Row, saved: Feature) -> Bool {
  match row.finding {
    :itself => saved == row.feature
    :overlap(_, span) | :remainder(span) => saved == Feature { ..row.feature, span }
    :upstream(other, _) => saved == other
    :nothing_upstream | :no_direction => false
    :piece(piece, _, _) =>
      piece.fate is :mapped(route) and route.carries(row.feature, piece.span, saved)
    :judged(outcome) => match outcome.verdict {
      :lifted(group, stretch) => saved == group.carry(row.feature, stretch)
      :rejected(_) => saved == row.feature
    }
  }
}

spec fn are_kept_as(rows: [Row], selection: Selection, saved: [Feature]) -> Bool {
  kept = rows.filter(row => is_kept(row, selection))
  saved.size == kept.size and every at in 0..kept.size { is_kept_as(kept[at], saved[at]) }
}

spec fn mapped_in(row: Row) -> Int {
  if row.finding is :piece(piece, _, _) and piece.fate is :mapped(_) {
    piece.span.size()
  } else {
    0
  }
}

spec fn ambiguous_in(row: Row) -> Int {
  if row.finding is :piece(piece, _, _) and piece.fate is :ambiguous {
    piece.span.size()
  } else {
    0
  }
}

spec fn lost_in(row: Row) -> Int {
  if row.finding is :piece(piece, _, _) and piece.fate is :lost { piece.span.size() } else { 0 }
}

spec fn is_judged(row: Row, selection: Selection) -> Bool {
  row.finding is :judged(_) and is_kept(row, selection)
}

spec fn Tally.counts(self, rows: [Row]) -> Bool {
  @mapped == rows.sum(row => mapped_in(row))
    and @ambiguous == rows.sum(row => ambiguous_in(row))
    and @lost == rows.sum(row => lost_in(row))
    and @lifted == rows.count(row => is_judged(row, :found))
    and @rejected == rows.count(row => is_judged(row, :rejected))
}

spec fn length_of(features: [Feature]) -> Int { features.sum(feature => feature.span.size()) }

// Whether the alignment sends this position of `feature` by `route`, and by no other.
spec fn is_mapped(translation: Translation, feature: Feature, position: Int, route: Route) -> Bool {
  feature.span.holds(position)
    and chart.has_fate(
      translation.alignment.blocks_on(feature.chromosome),
      position,
      :mapped(route),
    )
}

spec fn has_place(features: [Feature], name: Str, chromosome: Str, position: Int) -> Bool {
  any feature in features {
    feature.name == name and feature.chromosome == chromosome and feature.span.holds(position)
  }
}

spec fn has_every_mapped(saved: [Feature], translation: Translation) -> Bool {
  every feature in translation.subject.features.items() {
    every position: Int {
      every route: Route {
        not is_mapped(translation, feature, position, route)
          or has_place(saved, feature.name, route.chromosome, route.send(position))
      }
    }
  }
}

spec fn has_only_mapped(saved: [Feature], translation: Translation) -> Bool {
  every piece in saved {
    every place in piece.span.start..piece.span.end { is_mapped_to(translation, piece, place) }
  }
}

spec fn is_mapped_to(translation: Translation, piece: Feature, place: Int) -> Bool {
  any feature in translation.subject.features.items() {
    any route: Route {
      any position: Int {
        is_mapped(translation, feature, position, route)
          and piece.name == feature.name
          and piece.chromosome == route.chromosome
          and place == route.send(position)
      }
    }
  }
}

// ## Collecting

// Runs the whole query. It fails rather than return part of the result.
pub fn collect(query: Query, selection: Selection, edit room: Room) -> Results {
  proved require selection is :found or query is :lift(_, _)

  // **Saving.** Every row is kept or left out as README.md says, and every piece is counted.
  claim if succeeds {
    answers.are_all_answers(query, result.answered)
      and are_kept_as(answers.rows_of(result.answered), selection, result.features)
      and result.tally.counts(answers.rows_of(result.answered))
  }

  claim if succeeds and query is :translate(translation) and answers.reads_in_order(query) {
    // **Totals.** They add up to the track's length, and the saved pieces to the mapped total.
    result.tally.mapped + result.tally.ambiguous + result.tally.lost
        == length_of(translation.subject.features.items())
      and length_of(result.features) == result.tally.mapped
  }

  // No mapped position is missing from the new track, and it has nothing else.
  claim if succeeds and query is :translate(translation) and answers.reads_in_order(query) {
    has_every_mapped(result.features, translation) and has_only_mapped(result.features, translation)
  }

  // **Lifts.** Every feature is lifted once or rejected once, and is saved with its own kind.
  claim if succeeds and query is :lift(translation, _) and answers.reads_in_order(query) {
    result.tally.lifted + result.tally.rejected == translation.subject.features.items().size
      and result.features.size
        == if selection is :found { result.tally.lifted } else { result.tally.rejected }
  }

  var cursor = Cursor(query), features = List<Feature>(), tally = Tally {}
  loop {
    invariant are_kept_as(cursor.given, selection, features) and tally.counts(cursor.given)

    row = cursor.next_row() else break
    tally.count(row)
    feature = feature_of(row, selection) else continue
    room.add_row(feature.chromosome.size + feature.name.size)
    features.push(feature)
  }

  proof accounts_for_translation(query, selection, cursor.answered, features)
  proof accounts_for_lift(query, selection, cursor.answered, features)
  Results { features, tally, answered: cursor.answered }
}

fn feature_of(row: Row, selection: Selection) -> Feature? {
  claim if result is some(saved) {
    is_kept(row, selection) and is_kept_as(row, saved)
  } else {
    not is_kept(row, selection)
  }

  match row.finding {
    :itself => row.feature
    :overlap(_, span) | :remainder(span) => Feature { ..row.feature, span }
    :upstream(other, _) => other
    :nothing_upstream | :no_direction => none
    :piece(piece, _, _) => match piece.fate {
      :mapped(route) => route.carry(row.feature, piece.span)
      :ambiguous | :lost => none
    }
    :judged(outcome) => match (outcome.verdict, selection) {
      (:lifted(group, stretch), :found) => group.carry(row.feature, stretch)
      (:rejected(_), :rejected) => row.feature
      (:lifted(_, _), :rejected) | (:rejected(_), :found) => none
    }
  }
}

fn Tally.count(edit self, row: Row) {
  match row.finding {
    :piece(piece, _, _) => match piece.fate {
      :mapped(_) => @mapped += piece.span.size()
      :ambiguous => @ambiguous += piece.span.size()
      :lost => @lost += piece.span.size()
    }
    :judged(outcome) => match outcome.verdict {
      :lifted(_, _) => @lifted += 1
      :rejected(_) => @rejected += 1
    }
    else => {}
  }
}
