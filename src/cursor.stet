// A position in a query's result. Rows are worked out as they're asked for, one feature at a time,
// so a result can be far larger than memory.
import tasks
import ./answers { Answer }
import ./query { Finder, Finding, Query, Row }
import ./track { Feature }

pub type Cursor {
  pub readonly query: Query,
  features_begun: Size = 0,
  current: Current? = none,
  pub readonly answered: ProofOnly<List<Answer>> = proof_only([]),  // for each feature that's begun
  pub readonly given: ProofOnly<List<Row>> = proof_only([]),  // all that `next_row` has returned
}
  // **Cursors.** Each row of each answer is given once, in order, or else is waiting its turn.
  claim answers.are_first_answers(@query, @answered, @features_begun)
  claim @given + waiting(@current) == answers.rows_of(@answered)
  claim if @current is some(current) and answers.reads_in_order(@query) {
    current.finder.is_for(@query, current.feature.chromosome)
  }

// The feature that was begun last, and its findings that are still to be sent, in reverse order.
data Current { feature: Feature, finder: Finder, unsent: List<Finding> }

spec fn waiting(begun: Current?) -> [Row] {
  current = begun else return []
  Answer { feature: current.feature, findings: current.unsent.reversed() }.rows()
}

pub spec fn Cursor.has_given_all(self) -> Bool {
  answers.are_all_answers(@query, @answered) and @given == answers.rows_of(@answered)
}

// The server is shutting down.
pub data Canceled {}

pub fn Cursor.new(take query: Query) -> Cursor {
  claim identical(result.query, old query) and result.given.size == 0

  Cursor { query }
}

pub fn Cursor.next_row(edit self) -> Row? {
  claim identical(@query, old @query)
  claim if succeeds and result is some(row) { @given == old @given + [row] }
  claim if succeeds and result is none { @given == old @given and @has_given_all() }

  if not @has_more() { return none }
  edit current = try @current
  row = Row { feature: current.feature, finding: try current.unsent.pop() }
  @given = proof_only(@given + [row])
  row
}

// Moves on to the next feature that has a finding, letting other connections run meanwhile.
pub fn Cursor.has_more(edit self) -> Bool {
  claim identical(@query, old @query) and @given == old @given
  claim if succeeds {
    if result { waiting(@current).size > 0 } else { @has_given_all() }
  }

  loop {
    if not tasks.yield_now() { fail Canceled {} }
    if @current is some(current) and not current.unsent.is_empty() { return true }
    if @features_begun == @query.subject().features.size() {
      @current = none
      return false
    }

    @begin_next_feature()
  }
}

fn Cursor.begin_next_feature(edit self) {
  proved require waiting(@current).size == 0
  claim identical(@query, old @query) and @given == old @given

  feature = @query.subject().features.at(@features_begun)
  finder = match @current.take() {
    some(previous) if previous.feature.chromosome == feature.chromosome => take previous.finder
    else => @query.finder_for(feature.chromosome)
  }

  var unsent = finder.find(feature)
  @answered = proof_only(@answered + [Answer { feature, findings: unsent }])
  unsent.reverse()
  @current = Current { feature, finder, unsent }
  @features_begun += 1
}
