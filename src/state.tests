import ./researcher { Researcher }

// Begins a draft, and gives it two pages.
fn State.add_draft(edit self, owner: Researcher, name: Name) -> ContentsId {
  draft = @begin_draft(owner, name, :track("hg38"), 2)
  empty_page = Page.features(Frozen.of([]))
  @extend_draft(owner, draft, [empty_page, empty_page])
  draft
}

test "an abandoned draft takes no name, and its pages are removed" {
  var state = State {}
  ann = researcher.named("ann")
  _ = state.add_draft(ann, "t")
  state.finish_draft(ann, state.add_draft(ann, "t"))
  expect state.pages.size() == 2

  _ = state.add_draft(ann, "u")
  state.discard_draft(ann)
  expect state.pages.size() == 2 and not state.has_drafts()

  _ = state.add_draft(ann, "u")
  _ = state.add_draft(researcher.named("bob"), "u")
  state.discard_all_drafts()
  expect state.pages.size() == 2 and not state.has_drafts()
}
