// The saved data. Its tables are private, so these methods decide who may see and change what.
import server/saved_state
import server/store
import ./alignment { Alignment }
import ./dataset { Dataset, Kind, Page }
import ./names { Name }
import ./refusal { Refusal }
import ./researcher { Researcher }
import ./track { Track }

// What one researcher may keep.
const max_datasets = 1_000
const max_total_rows = 20_000_000

// Identifies the pages of one dataset. Clients never see it.
pub type ContentsId = Int

pub data Entry { kind: Kind, size: Int, contents: ContentsId }

// A dataset whose pages are still being saved.
data Draft { name: Name, entry: Entry }

pub type State {
  private: store.Table<(Text, Name), Entry> = store.Table(),    // by owner and name
  drafts: store.Table<Text, Draft> = store.Table(),             // by owner
  pages: store.Table<(ContentsId, Int), Page> = store.Table(),  // by contents and page number
  last_contents: ContentsId = 0,
}

pub State is store.Tables

pub State is saved_state.Stored {
  fn rules(_before: State, _after: State, edit _tx: saved_state.Tx) {}
}

pub const database = saved_state.Database<State>.new()

// ## Finished datasets

pub data Listing { name: Name, entry: Entry }

// All that a researcher can see, in order of name.
pub fn State.list(self, viewer: Researcher) -> List<Listing> {
  @private.all().under(viewer.name).map(row => Listing { name: row.key().1, entry: row.value() })
}

pub fn State.track(self, viewer: Researcher, name: Name) -> Track {
  :track(track) = @dataset(viewer, name) else fail Refusal.not_a_track(name)
  track
}

pub fn State.alignment(self, viewer: Researcher, name: Name) -> Alignment {
  :alignment(alignment) = @dataset(viewer, name) else fail Refusal.not_an_alignment(name)
  alignment
}

fn State.dataset(self, viewer: Researcher, name: Name) -> Dataset {
  entry = @private.get((viewer.name, name)) else fail Refusal.missing(name)
  dataset.restore(entry.kind, @pages.all().under(entry.contents).values())
}

pub fn State.drop_dataset(edit self, owner: Researcher, name: Name) {
  entry = @private.get((owner.name, name)) else fail Refusal.missing(name)
  @private.remove((owner.name, name))
  @remove_pages(entry.contents)
}

fn State.entries_of(self, owner: Researcher) -> List<Entry> {
  @private.all().under(owner.name).values()
}

fn State.check_quota(self, owner: Researcher, new_rows: Int) {
  entries = @entries_of(owner)
  if entries.size >= max_datasets { fail Refusal.over_quota(max_datasets, "names") }
  if entries.sum(entry => entry.size) + new_rows > max_total_rows {
    fail Refusal.over_quota(max_total_rows, "rows")
  }
}

// ## Drafts

// Replaces any draft that the owner already has.
pub fn State.begin_draft(
  edit self,
  owner: Researcher,
  name: Name,
  kind: Kind,
  size: Int,
) -> ContentsId {
  if @private.has((owner.name, name)) { fail Refusal.exists }
  @check_quota(owner, size)
  @discard_draft(owner)
  @last_contents += 1
  @drafts.insert(owner.name, Draft { name, entry: Entry { kind, size, contents: @last_contents } })
  @last_contents
}

pub fn State.extend_draft(edit self, owner: Researcher, contents: ContentsId, pages: [Page]) {
  _ = @draft(owner, contents)
  for page in pages {
    @pages.insert((contents, @pages.count_under(contents)), page)
  }
}

pub fn State.finish_draft(edit self, owner: Researcher, contents: ContentsId) {
  draft = @draft(owner, contents)
  @drafts.remove(owner.name)
  @private.insert((owner.name, draft.name), draft.entry)
}

fn State.draft(self, owner: Researcher, contents: ContentsId) -> Draft {
  if @drafts.get(owner.name) is some(draft) and draft.entry.contents == contents { return draft }
  panic("a researcher's saves take turns, so nothing replaces a draft that's in use")
}

pub fn State.has_drafts(self) -> Bool { @drafts.size() > 0 }

pub fn State.discard_draft(edit self, owner: Researcher) {
  draft = @drafts.get(owner.name) else return
  @drafts.remove(owner.name)
  @remove_pages(draft.entry.contents)
}

pub fn State.discard_all_drafts(edit self) {
  for draft in @drafts.all().values() { @remove_pages(draft.entry.contents) }
  @drafts.clear()
}

fn State.remove_pages(edit self, contents: ContentsId) {
  for key in @pages.all().under(contents).keys() { @pages.remove(key) }
}
