// The saved data. Its tables are private, so these methods decide who may see and change what.
import server/saved_state
import server/store
import ./names { Name }
import ./refusal { Refusal }
import ./researcher { Researcher }
import ./track { Track }

// A track or an alignment can be hundreds of megabytes, so whoever holds one shares it.
pub type Dataset = track(Frozen<Track>)

pub type State {
  // The key is the owner's name, and then the dataset's.
  private: store.Table<(Text, Name), Dataset> = store.Table(),
}

pub State is store.Tables

pub State is saved_state.Stored {
  fn rules(_before: State, _after: State, edit _tx: saved_state.Tx) {}
}

pub const database = saved_state.Database<State>.new()

pub fn State.add_private(edit self, owner: Researcher, name: Name, dataset: Dataset) {
  if @private.has((owner.name, name)) { fail Refusal.exists }
  @private.insert((owner.name, name), dataset)
}
