// A position in a query's result. Rows are worked out as they're asked for, one feature at a time,
// so a result can be far larger than memory.
import tasks
import ./query { Finder, Finding, Query, Row }
import ./track { Feature }

pub type Cursor { pub readonly query: Query, features_begun: Size = 0, current: Current? = none }

// The feature that was begun last, and its findings that are still to be sent, in reverse order.
data Current { feature: Feature, finder: Finder, unsent: List<Finding> }

// The server is shutting down.
pub data Canceled {}

pub fn Cursor.new(take query: Query) -> Cursor { Cursor { query } }

pub fn Cursor.next_row(edit self) -> Row? {
  if not @has_more() { return none }
  edit current = try @current
  Row { feature: current.feature, finding: try current.unsent.pop() }
}

// Moves on to the next feature that has a finding, letting other connections run meanwhile.
pub fn Cursor.has_more(edit self) -> Bool {
  loop {
    if not tasks.yield_now() { fail Canceled {} }
    if @current is some(current) and not current.unsent.is_empty() { return true }
    if @features_begun == @query.subject().features.size() {
      @current = none
      return false
    }

    @begin_next_feature()
  }
}

fn Cursor.begin_next_feature(edit self) {
  feature = @query.subject().features.at(@features_begun)
  finder = match @current.take() {
    some(previous) if previous.feature.chromosome == feature.chromosome => take previous.finder
    else => @query.finder_for(feature.chromosome)
  }

  var unsent = finder.find(feature)
  unsent.reverse()
  @current = Current { feature, finder, unsent }
  @features_begun += 1
}
