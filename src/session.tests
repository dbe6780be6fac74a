// Two researchers use the real server, and each reply is compared with a model's. The model works
// a reply out from the asker's own datasets and the shared ones alone, so it would notice one that
// depended on the other's private data. It calls none of the program's code.
import server/scenarios { power_loss, start }
import ./main { send, sign_in, with_server }

with scenarios

// There are few of everything, so that the researchers often use the same names.
type Person = ann | bob
type Word = x | y
type Version = v1 | v2
type Target = own(Word) | lab(Word)
type Verb = scan | overlap | subtract | upstream | translate | lift

type Action =
  | load(Word, Version)
  | align(Word, from: Version)
  | chain(Word, from: Version)
  | drop(Target)
  | commit(Word, Word)
  | query(Verb, Target, Target, save_as: Word)
  | pool(Word, Target, Target, third: Target?)
  | restart

type Script = List<(Person, Action)> where it.size <= 30

fn Target.text(self) -> Text {
  match self {
    :own(word) => word.name
    :lab(word) => "lab/{word.name}"
  }
}

fn Version.other(self) -> Version {
  if self is :v1 { :v2 } else { :v1 }
}

// All features are in the same place, and each load makes one with a name of its own.
type Contents = track(Version, features: List<Text>) | alignment(from: Version)

data Item { owner: Person, contents: Contents }

// All that one researcher's replies may depend on.
data View { person: Person, items: Map<Text, Item>, cursors_opened: Int }

data Refused { reply: Text }

fn View.find(self, target: Target) -> Item {
  @items.get(target.text())
    else fail Refused { reply: "ERR missing there's nothing named {target.text()}" }
}

fn View.track(self, target: Target) -> (Version, List<Text>) {
  :track(version, features) = @find(target).contents
    else fail Refused { reply: "ERR kind {target.text()} isn't a track" }
  (version, features)
}

fn View.add(edit self, target: Target, contents: Contents, reply: Text) -> Text {
  if @items.has(target.text()) { return "ERR exists that name is taken" }
  @items[target.text()] = Item { owner: @person, contents }
  reply
}

fn View.listing(self) -> List<Text> {
  lines = ["x", "y", "lab/x", "lab/y"].filter_map(name => {
    item = try @items.get(name)
    match item.contents {
      :track(version, features) =>
        "ROW {name} track {version.name} {features.size} {item.owner.name}"
      :alignment(from) => "ROW {name} alignment {from.name} {from.other().name} 1 {item.owner.name}"
    }
  })

  lines + ["OK {lines.size}"]
}

// A query's rows, the track that it would be saved as, and the reply to that.
data Result { rows: List<Text>, saved: Contents, confirmation: Text }

fn View.result_of(self, verb: Verb, subject: Target, other: Target) -> Result {
  (version, features) = @track(subject)
  count = features.size
  if verb is :scan {
    return Result { rows: features, saved: :track(version, features), confirmation: "OK {count}" }
  }

  if verb is :translate | :lift {
    :alignment(from) = @find(other).contents
      else fail Refused { reply: "ERR kind {other.text()} isn't an alignment" }
    if from != version {
      fail Refused {
        reply: "ERR genome the track is on {version.name}, but the alignment is from {from.name}",
      }
    }

    if verb is :lift {
      return Result {
        rows: features.map(feature => "{feature} 5 0 0 0 lifted {feature} forward"),
        saved: :track(from.other(), features),
        confirmation: "OK {count} lifted={count} rejected=0",
      }
    }

    return Result {
      rows: features.map(feature => "{feature} 1/1 0 5 mapped {feature} forward"),
      saved: :track(from.other(), features),
      confirmation: "OK {count} mapped={5 * count} ambiguous=0 lost=0",
    }
  }

  (other_version, others) = @track(other)
  if other_version != version {
    fail Refused {
      reply: "ERR genome {version.name} isn't {other_version.name}, so translate first",
    }
  }

  var rows = List<Text>(), kept = List<Text>()
  for feature in features {
    findings: List<Text> = match verb {
      :overlap => others.map(met => "{met} 5")
      :subtract if others.is_empty() => ["0 5"]
      :upstream => ["none"]
      else => []
    }

    for finding in findings {
      rows.push("{feature} {finding}")
      if verb is not :upstream { kept.push(feature) }
    }
  }

  Result { rows, saved: :track(version, kept), confirmation: "OK {kept.size}" }
}

fn View.pool(edit self, word: Word, targets: [Target]) -> Text {
  tracks = targets.map(target => @track(target))
  version = tracks[0].0
  if tracks.any(track => track.0 != version and not track.1.is_empty()) {
    return "ERR genome {version.name} isn't {version.other().name}, so translate first"
  }

  features = tracks.flat_map(track => track.1)
  @add(:own(word), :track(version, features), "OK {features.size}")
}

// Takes the action on the server too, and expects the same replies.
fn View.act(edit self, connection: Str, action: Action, step: Int) {
  match action {
    :load(word, version) => {
      feature = "c 0 5 f{step} +"
      expect send(connection, "LOAD {word.name} {version.name}\n{feature}\nEND")
        == [@add(:own(word), :track(version, [feature]), "OK 1")]
    }
    :align(word, from) => {
      request = "ALIGN {word.name} {from.name} {from.other().name}\nc 0 5 c 0 5 +\nEND"
      expect send(connection, request) == [@add(:own(word), :alignment(from), "OK 1")]
    }
    :chain(word, from) => {
      lines = "chain 0 c 5 + 0 5 c 5 + 0 5\n5\nEND"
      expect send(connection, "CHAIN {word.name} {from.name} {from.other().name}\n{lines}")
        == [@add(:own(word), :alignment(from), "OK 1")]
    }
    :drop(target) => {
      expect send(connection, "DROP {target.text()}")
        == [@drop(target) catch refused { refused.reply }]
    }
    :commit(word, shared) => {
      expected = @add(:lab(shared), @find(:own(word)).contents, "OK") catch refused {
        refused.reply
      }

      expect send(connection, "COMMIT {word.name} lab/{shared.name}") == [expected]
    }
    :query(verb, subject, other, word) => @query(connection, verb, subject, other, word)
    :pool(word, first, second, third) => {
      var targets: List<Target> = [first, second]
      if third is some(target) { targets.push(target) }
      expect send(connection, "POOL {word.name} {targets.map(target => target.text()).join(" ")}")
        == [@pool(word, targets) catch refused { refused.reply }]
    }
    :restart => {}
  }
}

fn View.drop(edit self, target: Target) -> Text {
  if @find(target).owner != @person {
    return "ERR forbidden someone else committed {target.text()}"
  }

  _ = @items.swap_remove(target.text())
  "OK"
}

fn View.query(edit self, connection: Str, verb: Verb, subject: Target, other: Target, word: Word) {
  second = if verb is :scan { "" } else { other.text() }
  reply = send(connection, "{verb.name.upper_ascii()} {subject.text()} {second}")
  result = @result_of(verb, subject, other) catch refused {
    expect reply == [refused.reply]
    return
  }

  @cursors_opened += 1
  expect reply == ["OK {@cursors_opened}"]
  expect send(connection, "FETCH {@cursors_opened}")
    == result.rows.map(row => "ROW {row}") + ["OK {result.rows.size} done"]
  expect send(connection, "SAVE {@cursors_opened} {word.name}")
    == [@add(:own(word), result.saved, result.confirmation)]
}

fn play(script: [(Person, Action)]) {
  var views = Person.all.map(person => View { person, items: Map(), cursors_opened: 0 }), run = 0
  for person in Person.all { sign_in("{person.name}-{run}") }
  for step, (person, action) in script {
    if action is :restart {
      power_loss()
      start([])
      run += 1
      for edit view in views {
        sign_in("{view.person.name}-{run}")
        view.cursors_opened = 0
      }
    }

    views[Int(person)].act("{person.name}-{run}", action, step)

    // Only what's shared passes from one researcher to the other.
    shared = views[Int(person)].items.entry_list().filter(entry => entry.key.starts_with("lab/"))
    for edit view in views {
      view.items.retain((name, _) => not name.starts_with("lab/"))
      for entry in shared { view.items[entry.key] = entry.value }
      expect send("{view.person.name}-{run}", "LIST") == view.listing()
    }
  }
}

test "each researcher's replies depend only on what's theirs or shared" (script: Script) {
  with_server(() => play(script))
}

// Random scripts seldom get far from an empty server, so these begin with something to protect.
const opening: List<(Person, Action)> = [
  (:ann, :load(:x, :v1)),
  (:ann, :align(:y, :v1)),
  (:ann, :commit(:x, :x)),
  (:bob, :load(:y, :v1)),
]

test "the same holds once both have private datasets, and one is shared" (script: Script) {
  with_server(() => play(opening + script))
}

test "the same holds once a pooled track is shared" (script: Script) {
  pooling: List<(Person, Action)> = [
    (:bob, :pool(:x, :own(:y), :lab(:x), :own(:y))),
    (:bob, :commit(:x, :y)),
    (:bob, :drop(:own(:y))),
    (:bob, :query(:overlap, :own(:x), :lab(:y), :y)),
    (:bob, :drop(:own(:y))),
  ]

  with_server(() => play(opening + pooling + script))
}
