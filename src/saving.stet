// Saves a dataset in several changes, so that a large one doesn't hold up other writers. Its pages
// go into a draft that nobody can see, and the last change gives the draft its name.
import error
import server/slots
import ./dataset { Dataset }
import ./names { Name }
import ./refusal { Refusal }
import ./researcher { Researcher }
import ./state { change }

const pages_per_change = 16
const max_wait_for_turn = 5m

// A researcher makes one dataset at a time, which bounds the memory that their connections take.
// Returns none if their turn didn't come in time.
pub fn in_turn<R, E>(owner: Researcher, work: fn() -> R fails E) -> R? fails E {
  slots.run_when_free(owner.name, () => 1, max_wait_for_turn, work)
}

// Call this in the owner's turn. It returns once the dataset is on disk.
pub fn save(owner: Researcher, name: Name, dataset: Dataset) {
  save_in_batches(owner, name, dataset) catch e {
    // If this fails too, the draft is discarded by the owner's next save, or at the next start.
    change(owner, (edit state, by) => state.discard_draft(by)) catch failure {
      Log.line("can't discard a draft: {failure}")
    }

    if e is error.Error(refused) and refused.cause is :no_memory and refused.had_no_effect() {
      fail Refusal.full
    }

    fail e
  }
}

fn save_in_batches(owner: Researcher, name: Name, dataset: Dataset) {
  draft = change(owner, (edit state, by) => {
    state.begin_draft(by, name, dataset.kind(), dataset.size())
  })

  pages = dataset.pages()
  for batch in pages.chunks(pages_per_change) {
    change(owner, (edit state, by) => state.extend_draft(by, draft, batch))
  }

  change(owner, (edit state, by) => state.finish_draft(by, draft))
}
