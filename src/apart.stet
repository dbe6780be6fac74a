// Runs work in memory of its own. The runtime stops whichever unit of work asks for memory that
// isn't there, and a connection that's stopped is reset, so a connection has to ask for very
// little.
import serving
import tasks
import server/listener

// The work was stopped partway, and none of its `catch` blocks ran.
pub data OutOfMemory { had_side_effect: Bool }

type Outcome<R, E> = done(R) | failed(E) | stopped(tasks.StopReport)

// What `work` takes counts toward the server's memory limit, and not toward the connection's, which
// is for its cursors. So it needs a bound of its own, such as a Room.
pub fn run<R: Copy + Owned, E: Copy + Owned>(work: concurrent fn() -> R fails E) -> R
    fails E | OutOfMemory | listener.EndReason {
  // `as_upkeep` lifts the connection's limit, and `isolated` keeps a stop from reaching it.
  outcome = serving.as_upkeep(() => {
    tasks.isolated(() => outcome_of(work)) catch report { :stopped(report) }
  }) else fail listener.EndReason.aborted

  match take outcome {
    :done(result) => result
    :failed(failure) => fail failure
    :stopped(report) if report.reason is :memory => fail OutOfMemory {
      had_side_effect: report.had_side_effect,
    }
    :stopped(report) => fail listener.EndReason.stopped(report.reason)
  }
}

fn outcome_of<R, E>(work: fn() -> R fails E) -> Outcome<R, E> {
  Outcome.done(work()) catch failure { Outcome.failed(failure) }
}
