// The saved data. Its tables are private, so these methods decide who may see and change what.
part ownership, privacy

import server/rules
import server/saved_state
import server/store
import ./alignment { Alignment }
import ./dataset { Dataset, Kind, Page }
import ./names { Name, Reference }
import ./refusal { Refusal }
import ./researcher { Researcher }
import ./track { Track }

// What one researcher may keep.
const max_datasets = 1_000
const max_total_rows = 20_000_000

// Identifies the pages of one dataset. Clients never see it.
pub type ContentsId = Int

pub data Entry { kind: Kind, size: Int, contents: ContentsId }

// It has the same contents as the private dataset that was committed, and may outlive that.
data SharedEntry { author: Text, entry: Entry }

// A dataset whose pages are still being saved.
data Draft { name: Name, entry: Entry }

pub type State {
  private: store.Table<(Text, Name), Entry> = store.Table(),    // by owner and name
  shared: store.Table<Name, SharedEntry> = store.Table(),       // by name
  drafts: store.Table<Text, Draft> = store.Table(),             // by owner
  pages: store.Table<(ContentsId, Int), Page> = store.Table(),  // by contents and page number
  last_contents: ContentsId = 0,
}

pub State is store.Tables

pub State is saved_state.Stored {
  // This runs after every change, and nothing is saved if a rule is broken.
  fn rules(before: State, after: State, edit tx: saved_state.Tx) {
    none_replaced =
      after.shared.all_changes(before.shared, (_, was, now) => { was is none or now is none })
    kept_commits = tx.keeps_rule("what's been committed is never overwritten", none_replaced)
    proved require kept_commits

    names_kept =
      after.private.all_changes(before.private, (_, was, now) => { was is none or now is none })
    kept_names = tx.keeps_rule("a private dataset is never overwritten", names_kept)
    proved require kept_names

    // This isn't proved, since it depends on the earlier changes of the same save.
    are_whole = after.private.all_changes(before.private, (_, _, now) => {
      now is not some(entry) or after.count_rows(entry.contents) == entry.size
    })

    tx.guard_rule("a dataset only gets its name once all of its rows are saved", are_whole)

    // **Rows.** No change alters the pages of a dataset that has a name, whoever it belongs to.
    if not tx.skips_proof {
      proved require after.follows(before)
    }
  }
}

pub const database = saved_state.Database<State>.new()

// Makes a change for a researcher, and returns once it's on disk. The store doesn't know who has
// signed in here, so the rules about who may do what are kept by this and not by `State.rules`.
// `work` is handed the researcher, since a proof can't tell that one it captured is the same.
pub inline fn change<T: Copy + Owned, E: Copy + Owned>(
  by: Researcher,
  work: pure fn(edit State, Researcher) -> T fails E,
) -> T {
  database.change(rules.no_caller(), (state, tx) => {
    before = copy state
    result = work(edit state, by)

    only_own = state.private.all_changes(before.private, (key, _, _) => key.0 == by.name)
      and state.drafts.all_changes(before.drafts, (owner, _, _) => owner == by.name)
    tx.guard_rule("only its owner can change a private dataset", only_own)

    only_author = state.shared.all_old_rows(before.shared, row => row.author == by.name)
      and state.shared.all_new_values(before.shared, row => row.author, name => name == by.name)
    tx.guard_rule("only its author can add or remove a shared name", only_author)

    prove_ownership(only_own and only_author, before, state, by)
    result
  })
}

// These lines would be in `change`, if a closure could have them.
fn prove_ownership(are_rules_kept: Bool, before: State, after: State, by: Researcher) {
  // **Ownership.** No command breaks those rules, or touches the pages of another's draft.
  proved require are_rules_kept
  proved require after.follows_by(before, by)
}

// Removes what a crash left half saved. Call it before any client is served.
pub fn discard_leftovers() {
  if not database.state().has_drafts() { return }
  database.change(rules.no_caller(), (state, _) => state.discard_all_drafts()) catch failure {
    Log.line("can't discard the drafts: {failure}")
  }
}

// ## Finished datasets

pub data Listing { reference: Reference, entry: Entry, owner: Text }

// All that a researcher can see: their own datasets and then the shared ones, each by name.
pub fn State.list(self, viewer: Researcher) -> List<Listing> {
  // **Privacy.** Each line is of the viewer's own dataset or a shared one, and none is left out.
  claim every listing in result {
    @kept_by(listing.owner, listing.reference) == listing.entry
      and (listing.owner == viewer.name or listing.reference is :shared(_))
  }

  claim every owner: Text {
    every reference: Reference {
      if @kept_by(owner, reference) is some(entry)
          and (owner == viewer.name or reference is :shared(_)) {
        result.has(Listing { reference, entry, owner })
      }
    }
  }

  own_rows = rows_of_owner(@private, viewer.name)
  own = own_rows.map(((key, entry)) => Listing {
    reference: :private(key.1),
    entry,
    owner: viewer.name,
  })

  shared_rows = @shared.all().to_list()
  shared = shared_rows.map(((name, row)) => Listing {
    reference: :shared(name),
    entry: row.entry,
    owner: row.author,
  })

  prove every name: Name {
    if @private.row((viewer.name, name)) is some(entry) {
      own.has(Listing { reference: :private(name), entry, owner: viewer.name })
    }
  }

  prove every name: Name {
    if @shared.row(name) is some(row) {
      shared.has(Listing { reference: :shared(name), entry: row.entry, owner: row.author })
    }
  } by {
    prove shared_rows.map(each => each.0).has(name)
  }

  own + shared
}

pub fn State.track(self, viewer: Researcher, reference: Reference) -> Track {
  :track(track) = @dataset(viewer, reference) else fail Refusal.not_a_track(reference.text())
  track
}

pub fn State.alignment(self, viewer: Researcher, reference: Reference) -> Alignment {
  :alignment(alignment) =
    @dataset(viewer, reference) else fail Refusal.not_an_alignment(reference.text())
  alignment
}

fn State.dataset(self, viewer: Researcher, reference: Reference) -> Dataset {
  entry = @entry(viewer, reference)
  dataset.restore(entry.kind, pages_of(@pages, entry.contents).map(row => row.1))
}

fn State.entry(self, viewer: Researcher, reference: Reference) -> Entry {
  found = match reference {
    :private(name) => @private.get((viewer.name, name))
    :shared(name) => @shared.get(name)?.entry
  }

  found else fail Refusal.missing(reference.text())
}

pub fn State.commit(edit self, author: Researcher, name: Name, shared_name: Name) {
  claim if succeeds { @follows_by(old self, author) }

  entry = @entry(author, :private(name))
  if @shared.has(shared_name) { fail Refusal.exists }
  check_quota(@entries_of(author), new_rows: 0)
  @shared.insert(shared_name, SharedEntry { author: author.name, entry })
}

pub fn State.drop_dataset(edit self, owner: Researcher, reference: Reference) {
  claim if succeeds { @follows_by(old self, owner) }

  contents = @entry(owner, reference).contents
  match reference {
    :private(name) => @private.remove((owner.name, name))
    :shared(name) => {
      if @shared.get(name)?.author != owner.name { fail Refusal.not_yours(reference.text()) }
      @shared.remove(name)
    }
  }

  // Only its owner can have given the same contents another name.
  if not @entries_of(owner).any(entry => entry.contents == contents) { @remove_pages(contents) }
}

// What a researcher has loaded, saved or committed, and what they're saving now.
inline fn State.entries_of(self, owner: Researcher) -> List<Entry> {
  claim every reference: Reference {
    if @kept_by(owner.name, reference) is some(entry) { result.has(entry) }
  }

  entries_among(rows_of_owner(@private, owner.name), @shared, @drafts.get(owner.name), owner)
}

// It's given nobody else's private rows, so a quota can't give them away.
fn entries_among(
  own_rows: [((Text, Name), Entry)],
  shared: store.Table<Name, SharedEntry>,
  own_draft: Draft?,
  owner: Researcher,
) -> List<Entry> {
  claim every (_, entry) in own_rows { result.has(entry) }
  claim every name: Name {
    if shared.row(name) is some(row) and row.author == owner.name { result.has(row.entry) }
  }

  committed = shared.all().values().filter(row => row.author == owner.name)
  var entries = own_rows.map(row => row.1) + committed.map(row => row.entry)
  if own_draft is some(draft) { entries.push(draft.entry) }
  entries
}

// Checks that there's room for one more name. Contents that have several names count once.
fn check_quota(entries: [Entry], new_rows: Int) {
  if entries.size >= max_datasets { fail Refusal.over_quota(max_datasets, "names") }
  sizes = Map.of(entries, entry => (entry.contents, entry.size))
  if sizes.values().sum() + new_rows > max_total_rows {
    fail Refusal.over_quota(max_total_rows, "rows")
  }
}

fn State.count_rows(self, contents: ContentsId) -> Int {
  pages_of(@pages, contents).sum(row => row.1.size())
}

// An owner's private datasets, in order of name.
fn rows_of_owner(
  private: store.Table<(Text, Name), Entry>,
  owner: Text,
) -> List<((Text, Name), Entry)> {
  claim result.strictly_sorted((one, other) => one.0.1 < other.0.1)
  claim every (key, entry) in result { key.0 == owner and private.row(key) == entry }
  claim every name: Name {
    if private.row((owner, name)) is some(entry) { result.has(((owner, name), entry)) }
  }

  private.all().under(owner).to_list()
}

// Every page of one dataset, in order, and no other.
fn pages_of(
  pages: store.Table<(ContentsId, Int), Page>,
  contents: ContentsId,
) -> List<((ContentsId, Int), Page)> {
  claim result.strictly_sorted((one, other) => one.0.1 < other.0.1)
  claim every (key, page) in result { key.0 == contents and pages.row(key) == page }
  claim every number: Int {
    if pages.row((contents, number)) is some(page) { result.has(((contents, number), page)) }
  }

  rows = pages.all().under(contents).to_list()
  prove every number: Int {
    pages.row((contents, number)) is none or rows.map(row => row.0).has((contents, number))
  }

  rows
}

// ## Drafts

// Replaces any draft that the owner already has.
pub fn State.begin_draft(
  edit self,
  owner: Researcher,
  name: Name,
  kind: Kind,
  size: Int,
) -> ContentsId {
  claim if succeeds { @follows_by(old self, owner) }

  if @private.has((owner.name, name)) { fail Refusal.exists }
  @discard_draft(owner)
  check_quota(@entries_of(owner), new_rows: size)
  @last_contents += 1
  @drafts.insert(owner.name, Draft { name, entry: Entry { kind, size, contents: @last_contents } })
  @last_contents
}

pub fn State.extend_draft(edit self, owner: Researcher, contents: ContentsId, pages: [Page]) {
  claim @follows_by(old self, owner)

  _ = @draft(owner, contents)
  for page in pages {
    @pages.insert((contents, @pages.count_under(contents)), page)
  }
}

pub fn State.finish_draft(edit self, owner: Researcher, contents: ContentsId) {
  claim @follows_by(old self, owner)

  draft = @draft(owner, contents)
  @drafts.remove(owner.name)
  @private.insert((owner.name, draft.name), draft.entry)
}

fn State.draft(self, owner: Researcher, contents: ContentsId) -> Draft {
  if @drafts.get(owner.name) is some(draft) and draft.entry.contents == contents { return draft }
  panic("a researcher's saves take turns, so nothing replaces a draft that's in use")
}

fn State.has_drafts(self) -> Bool { @drafts.size() > 0 }

pub fn State.discard_draft(edit self, owner: Researcher) {
  claim @follows_by(old self, owner)

  draft = @drafts.get(owner.name) else return
  @drafts.remove(owner.name)
  @remove_pages(draft.entry.contents)
}

fn State.discard_all_drafts(edit self) {
  claim @follows(old self)

  for draft in @drafts.all().values() { @remove_pages(draft.entry.contents) }
  @drafts.clear()
}

fn State.remove_pages(edit self, contents: ContentsId) {
  claim identical(self, State { ..old self, pages: @pages })
  claim every key: (ContentsId, Int) {
    identical(@pages.row(key), if key.0 == contents { none } else { (old self).pages.row(key) })
  }

  _ = @pages.remove_range(:under(contents))
}
