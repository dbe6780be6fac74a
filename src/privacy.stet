// Proves that what a researcher gets from the saved data, or is refused, doesn't depend on anyone
// else's private datasets. Nothing calls this code.
part of state

// Each use of the State that can answer or refuse a client. Add a case for each new one. A draft's
// id does count other people's saves, so it mustn't be sent.
pub type Use =
  | list
  | track(Reference)
  | alignment(Reference)
  | commit(Name, shared_name: Name)
  | drop(Reference)
  | begin_draft(Name, Kind, size: Int)

type Outcome = listed(List<Listing>) | track(Track) | alignment(Alignment) | done | refused(Refusal)

inline fn outcome_of(edit state: State, viewer: Researcher, use: Use) -> Outcome {
  {
    match use {
      :list => return :listed(state.list(viewer))
      :track(reference) => return :track(state.track(viewer, reference))
      :alignment(reference) => return :alignment(state.alignment(viewer, reference))
      :commit(name, shared_name) => state.commit(viewer, name, shared_name)
      :drop(reference) => state.drop_dataset(viewer, reference)
      :begin_draft(name, kind, size) => _ = state.begin_draft(viewer, name, kind, size)
    }
  } catch refusal {
    return :refused(refusal)
  }

  :done
}

// The two states may differ in any way, except in what's the viewer's own or is shared.
spec fn look_alike(one: State, other: State, viewer: Researcher) -> Bool {
  identical(one.shared, other.shared)
    and (every name: Name {
      one.private.row((viewer.name, name)) == other.private.row((viewer.name, name))
    })
    and one.drafts.row(viewer.name) == other.drafts.row(viewer.name)
    and (every name: Name {
      if one.private.row((viewer.name, name)) is some(entry) {
        one.has_same_pages(other, entry.contents)
      }
    })
    and every name: Name {
      if one.shared.row(name) is some(row) { one.has_same_pages(other, row.entry.contents) }
    }
}

proof fn same_rows(one: State, other: State, viewer: Researcher) {
  require look_alike(one, other, viewer)
  claim identical(
    rows_of_owner(one.private, viewer.name),
    rows_of_owner(other.private, viewer.name),
  )

  same_members_sorted(
    rows_of_owner(one.private, viewer.name),
    rows_of_owner(other.private, viewer.name),
    (a, b) => a.0.1 < b.0.1,
  )
}

proof fn same_pages(one: State, other: State, contents: ContentsId) {
  require one.has_same_pages(other, contents)
  claim identical(pages_of(one.pages, contents), pages_of(other.pages, contents))

  same_members_sorted(
    pages_of(one.pages, contents),
    pages_of(other.pages, contents),
    (a, b) => a.0.1 < b.0.1,
  )
}

// **Privacy.** Whatever the others have privately loaded, saved or dropped, the viewer's outcome is
// the same. `fails nothing` makes sure that refusals are caught and compared too.
pub fn private_data_changes_no_outcome(
  edit one: State,
  edit other: State,
  viewer: Researcher,
  use: Use,
) -> ProofOnly<Bool> fails nothing {
  proved require look_alike(one, other, viewer)
  claim result

  proof same_rows(one, other, viewer)
  prove every contents: ContentsId {
    if one.has_same_pages(other, contents) {
      identical(pages_of(one.pages, contents), pages_of(other.pages, contents))
    }
  } by {
    same_pages(one, other, contents)
  }

  first = outcome_of(edit one, viewer, use)
  second = outcome_of(edit other, viewer, use)

  // Taking one use at a time keeps the search short.
  prove identical(first, second) by {
    prove if use is :list { identical(first, second) }
    prove if use is :track(_) { identical(first, second) }
    prove if use is :alignment(_) { identical(first, second) }
    prove if use is :commit(_, _) { identical(first, second) }
    prove if use is :drop(_) { identical(first, second) }
    prove if use is :begin_draft(_, _, _) { identical(first, second) }
  }

  proof_only(identical(first, second))
}
