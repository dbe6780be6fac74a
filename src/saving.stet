// Saves a dataset in several changes, so that a large one doesn't hold up other writers. Its pages
// go into a draft that nobody can see, and the last change gives the draft its name.
import error
import server/slots
import ./apart
import ./cursor { Canceled }
import ./dataset { Dataset }
import ./names { Name }
import ./refusal { Refusal }
import ./researcher { Researcher }
import ./state { change, ContentsId }

const pages_per_change = 16
const max_wait_for_turn = 5m

// A researcher makes one dataset at a time, which bounds the memory that their connections take.
// Returns none if their turn didn't come in time.
pub fn in_turn<R, E>(owner: Researcher, work: fn() -> R fails E) -> R? fails E {
  slots.run_when_free(owner.name, () => 1, max_wait_for_turn, work)
}

// A draft that has all of its pages, and the reply that's due once it has its name.
pub data Prepared { draft: ContentsId, reply: Text }

// Call this in the owner's turn. `prepare` makes a dataset and passes it to `write_draft`, apart
// from the connection. Returns its reply once the dataset is on disk.
pub fn save(
  owner: Researcher,
  prepare: concurrent fn() -> Prepared fails Refusal | error.Error | Canceled,
) -> Text {
  {
    Prepared { draft, reply } = apart.run(prepare)
    name_draft(owner, draft)
    reply
  } catch e {
    match e {
      apart.OutOfMemory(_) => abandon(owner, Refusal.full)
      error.Error(failure) if failure.cause is :no_memory and failure.had_no_effect() =>
        abandon(owner, Refusal.full)
      error.Error(failure) => abandon(owner, failure)

      // A refusal comes before there's a draft, and a connection that's ending can't wait.
      else => fail e
    }
  }
}

pub fn write_draft(owner: Researcher, name: Name, dataset: Dataset) -> ContentsId {
  draft = change(owner, (edit state, by) => {
    state.begin_draft(by, name, dataset.kind(), dataset.size())
  })

  pages = dataset.pages()
  for batch in pages.chunks(pages_per_change) {
    change(owner, (edit state, by) => state.extend_draft(by, draft, batch))
  }

  draft
}

// This is run by itself, so that a stop anywhere else is sure to have saved nothing.
fn name_draft(owner: Researcher, draft: ContentsId) {
  apart.run(
    () => change(owner, (edit state, by) => state.finish_draft(by, draft))
  ) catch apart.OutOfMemory { had_side_effect: true } {
    fail error.outcome_unknown("memory ran out while a dataset was being named", :no_memory, :app)
  }
}

// If the draft can't be discarded now, it is by the owner's next save, or at the next start.
fn abandon<E>(owner: Researcher, take reason: E) -> never fails E {
  apart.run(() => change(owner, (edit state, by) => state.discard_draft(by))) catch failure {
    Log.line("can't discard a draft: {failure}")
  }

  fail reason
}
