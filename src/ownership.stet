// Says whose each page is. A page's key doesn't name its owner, so a researcher's rows are only
// safe because nobody else's name or draft has the same contents.
part of state

// What this researcher has loaded, saved or committed under a name.
spec fn State.kept_by(self, owner: Text, reference: Reference) -> Entry? {
  match reference {
    :private(name) => @private.row((owner, name))
    :shared(name) => if @shared.row(name) is some(row) and row.author == owner {
      row.entry
    } else {
      none
    }
  }
}

spec fn State.has_named(self, owner: Text, contents: ContentsId) -> Bool {
  any reference: Reference { @kept_by(owner, reference)?.contents == contents }
}

spec fn State.is_drafting(self, owner: Text, contents: ContentsId) -> Bool {
  @drafts.row(owner)?.entry.contents == contents
}

// Contents belong to one researcher, and are either a draft or finished. The next ones are unused.
spec fn State.is_valid(self) -> Bool {
  (every key: (ContentsId, Int) { @pages.row(key) is none or key.0 <= @last_contents })
    and (every owner: Text {
      every reference: Reference {
        if @kept_by(owner, reference) is some(entry) { @is_named_only_by(owner, entry.contents) }
      }
    })
    and every owner: Text {
      if @drafts.row(owner) is some(draft) { @is_drafted_only_by(owner, draft.entry.contents) }
    }
}

spec fn State.is_named_only_by(self, owner: Text, contents: ContentsId) -> Bool {
  contents <= @last_contents
    and (every other: Text { not @is_drafting(other, contents) })
    and every other: Text { other == owner or not @has_named(other, contents) }
}

spec fn State.is_drafted_only_by(self, owner: Text, contents: ContentsId) -> Bool {
  contents <= @last_contents
    and every other: Text { other == owner or not @is_drafting(other, contents) }
}

pub proof fn new_state_is_valid() { claim State {}.is_valid() }

spec fn State.has_same_pages(self, other: State, contents: ContentsId) -> Bool {
  every number: Int {
    identical(@pages.row((contents, number)), other.pages.row((contents, number)))
  }
}

// No page has been added, changed or removed in any dataset that has a name.
spec fn State.keeps_named_pages(self, before: State) -> Bool {
  every owner: Text {
    every reference: Reference {
      if @kept_by(owner, reference) is some(entry) { @has_same_pages(before, entry.contents) }
    }
  }
}

spec fn State.keeps_others_drafts(self, before: State, by: Researcher) -> Bool {
  every owner: Text {
    if owner != by.name and @drafts.row(owner) is some(draft) {
      @has_same_pages(before, draft.entry.contents)
    }
  }
}

// What every change has to do. A new state is valid, so every later one is too.
spec fn State.follows(self, before: State) -> Bool {
  not before.is_valid() or (@is_valid() and @keeps_named_pages(before))
}

// What a change that's made for a researcher has to do.
spec fn State.follows_by(self, before: State, by: Researcher) -> Bool {
  @follows(before) and (not before.is_valid() or @keeps_others_drafts(before, by))
}
