import system { FakeDisk }
import ./researcher { Researcher }
import ./rows

// Begins a draft, and gives it two pages.
fn State.add_draft(edit self, owner: Researcher, name: Name) -> ContentsId {
  draft = @begin_draft(owner, name, :track("hg38"), 2)
  empty_page = Page.features(Frozen.of([]))
  @extend_draft(owner, draft, [empty_page, empty_page])
  draft
}

test "an abandoned draft takes no name, and its pages are removed" {
  var state = State {}
  ann = researcher.named("ann")
  _ = state.add_draft(ann, "t")
  state.finish_draft(ann, state.add_draft(ann, "t"))
  expect state.pages.size() == 2

  _ = state.add_draft(ann, "u")
  state.discard_draft(ann)
  expect state.pages.size() == 2 and not state.has_drafts()

  _ = state.add_draft(ann, "u")
  _ = state.add_draft(researcher.named("bob"), "u")
  state.discard_all_drafts()
  expect state.pages.size() == 2 and not state.has_drafts()
}

test "a dropped track's pages are removed, and no others" {
  var state = State {}
  ann = researcher.named("ann")
  for name in ["t", "u"] { state.finish_draft(ann, state.add_draft(ann, name)) }
  state.drop_dataset(ann, :private("t"))
  expect state.pages.all().keys() == [(2, 0), (2, 1)]
}

test "a researcher's quota of rows is their own, and dropping a track frees it" {
  var state = State {}
  ann = researcher.named("ann")
  state.finish_draft(ann, state.begin_draft(ann, "most", :track("hg38"), 19_999_999))
  expect state.begin_draft(ann, "t", :track("hg38"), 2) fails :over_quota(20_000_000, "rows")
  state.finish_draft(ann, state.begin_draft(ann, "t", :track("hg38"), 1))

  _ = state.begin_draft(researcher.named("bob"), "t", :track("hg38"), 2)
  state.drop_dataset(ann, :private("most"))
  _ = state.begin_draft(ann, "u", :track("hg38"), 2)
}

test "a researcher may keep a thousand names" {
  var state = State {}
  ann = researcher.named("ann")
  for n in 0..1_000 { state.finish_draft(ann, state.add_draft(ann, "t{n}")) }
  expect state.add_draft(ann, "extra") fails :over_quota(1_000, "names")
  expect state.commit(ann, "t0", "extra") fails :over_quota(1_000, "names")
}

test "committed pages are kept until their last name is dropped" {
  var state = State {}
  ann = researcher.named("ann")
  state.finish_draft(ann, state.add_draft(ann, "t"))
  for name in ["one", "two"] { state.commit(ann, "t", name) }

  var names: List<Reference> = [:private("t"), :shared("one"), :shared("two")]
  while not names.is_empty() {
    expect state.pages.size() == 2
    state.drop_dataset(ann, names.remove(each(0..names.size)))
  }

  expect state.pages.size() == 0
}

test "committed rows count once toward their author's quota, even without the private name" {
  var state = State {}
  ann = researcher.named("ann")
  state.finish_draft(ann, state.begin_draft(ann, "most", :track("hg38"), 19_999_999))
  state.commit(ann, "most", "most")
  _ = state.begin_draft(ann, "t", :track("hg38"), 1)

  state.drop_dataset(ann, :private("most"))
  expect state.begin_draft(ann, "t", :track("hg38"), 2) fails :over_quota(20_000_000, "rows")
  _ = state.begin_draft(researcher.named("bob"), "t", :track("hg38"), 2)
}

// ## Rules
// These break each rule on purpose. No command does, so nothing else would notice a weakened one.

const stray = Entry { kind: :track("hg19"), size: 0, contents: 99 }

// Tries a change on a store where Ann has the track t, has committed it as lab/t, and is saving u.
// Returns "saved", or else what the log would be told.
fn try_change(name: Str, work: pure fn(edit State)) -> Text {
  with Fs, Disk, FileInfo, FileControl = FakeDisk.new() {
    with saved_state.Store = database.open_in("data", saved_state.Options {}) {
      change(researcher.named("ann"), (edit state, ann) => {
        state.finish_draft(ann, state.begin_draft(ann, "t", :track("hg38"), 0))
        state.commit(ann, "t", "t")
        _ = state.add_draft(ann, "u")
      })

      change(researcher.named(name), (edit state, _) => work(edit state)) catch failure {
        return "{failure}"
      }

      "saved"
    }
  }
}

fn expect_only_ann(rule: Str, work: pure fn(edit State)) {
  expect try_change("ann", work) == "saved"
  for other in ["bob", "an", ""] { expect try_change(other, work).contains(rule) }
}

test "only its owner can add or remove a private dataset, or a draft" {
  rule = "only its owner"
  expect_only_ann(rule, (edit state) => state.private.remove(("ann", "t")))
  expect_only_ann(rule, (edit state) => state.private.put(("ann", "v"), stray))
  expect_only_ann(rule, (edit state) => state.drafts.remove("ann"))
}

test "only its author can add or remove a shared name" {
  rule = "only its author"
  by_ann = SharedEntry { author: "ann", entry: stray }
  expect_only_ann(rule, (edit state) => state.shared.remove("t"))
  expect_only_ann(rule, (edit state) => state.shared.put("v", by_ann))
}

test "nothing is overwritten, even by its owner" {
  rule = "never overwritten"
  by_ann = SharedEntry { author: "ann", entry: stray }
  expect try_change("ann", (edit state) => state.shared.put("t", by_ann)).contains(rule)
  expect try_change("ann", (edit state) => state.private.put(("ann", "t"), stray)).contains(rule)
}

test "a dataset isn't given its name with a page missing or repeated" {
  page_count = each(1, 2, 3)
  ann = researcher.named("ann")
  page = Page.features(Frozen.of([rows.parse_feature("chr1 0 5")]))
  outcome = try_change("ann", (edit state) => {
    draft = state.begin_draft(ann, "v", :track("hg38"), 2) catch _ { panic("the name is free") }
    state.extend_draft(ann, draft, List.filled(page_count, page))
    state.finish_draft(ann, draft)
  })

  if page_count == 2 {
    expect outcome == "saved"
  } else {
    expect outcome.contains("all of its rows")
  }
}
