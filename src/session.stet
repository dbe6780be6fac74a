// Carries out the commands of a researcher who has signed in.
import cores
import server/listener
import ./cursor { Canceled, Cursor }
import ./genomes { Pair, Pool, Translation }
import ./names { Name, Reference }
import ./pool
import ./protocol { Command, CursorId, QueryRequest, RowCount }
import ./query { Query, Selection }
import ./refusal { Refusal }
import ./researcher { Researcher }
import ./results { Results }
import ./room { Room }
import ./rows
import ./saving { Prepared }
import ./state { change, database, Listing, State }
import ./track { Track }
import ./upload { Format }

// The most features in one track, or blocks in one alignment.
const max_rows = 2_000_000

const max_cursors = 32
const bytes_per_send = 32 << 10

pub type Session {
  researcher: Researcher,
  cursors: Map<CursorId, Cursor> = Map(),
  cursors_opened: Int = 0,
}

pub fn Session.new(researcher: Researcher) -> Session { Session { researcher } }

// Sends the reply's rows, if it has any, and returns its last line.
pub fn Session.run(edit self, edit connection: listener.Connection, command: Command) -> Text {
  match command {
    :load(name, genome) => @load(edit connection, name, :features(genome))
    :align(name, from, to) => @load(edit connection, name, :blocks(from, to))
    :chain(name, from, to) => @load(edit connection, name, :chains(from, to))
    :list => @list(edit connection)
    :drop(name) => {
      change(@researcher, (edit state, by) => state.drop_dataset(by, name))
      "OK"
    }
    :commit(name, shared_name) => {
      change(@researcher, (edit state, by) => state.commit(by, name, shared_name))
      "OK"
    }
    :open(request) => @open(request)
    :fetch(id, count) => @fetch(edit connection, id, count)
    :save(id, name, selection) => @save_result(id, name, selection)
    :close(id) => {
      _ = @cursors.swap_remove(id) else fail Refusal.no_cursor
      "OK"
    }
    :pool(name, tracks) => @save_pool(name, tracks.value)
    :quit => "OK"
  }
}

// Reads the rows that follow a request, and saves the dataset that they make.
fn Session.load(self, edit connection: listener.Connection, name: Name, format: Format) -> Text {
  saving.in_turn(@researcher, () => {
    upload.save(edit connection, @researcher, name, format, max_rows)
  }) else upload.refuse(edit connection, :busy)
}

fn Session.list(self, edit connection: listener.Connection) -> Text {
  listings = database.state().list(@researcher)
  lines = listings.map(listing => {
    Listing { reference, entry, owner } = listing
    "ROW {reference.text()} {entry.kind.describe()} {entry.size} {owner}\n"
  })

  connection.send(lines.join(""))
  "OK {listings.size}"
}

// ## Cursors

fn Session.open(edit self, request: QueryRequest) -> Text {
  if @cursors.size >= max_cursors { fail Refusal.too_many_cursors(max_cursors) }
  query = @look_up(request)
  @cursors_opened += 1
  @cursors[CursorId(@cursors_opened)] = Cursor(query)
  "OK {@cursors_opened}"
}

// The query keeps what it reads, so it isn't affected by later changes.
fn Session.look_up(self, request: QueryRequest) -> Query {
  state = database.state()
  match request {
    :scan(name) => :scan(state.track(@researcher, name))
    :overlap(name, other) => :overlap(@pair(state, name, other))
    :subtract(name, other) => :subtract(@pair(state, name, other))
    :upstream(name, other) => :upstream(@pair(state, name, other))
    :translate(name, alignment) => :translate(@translation(state, name, alignment))
    :lift(name, alignment, percent) => :lift(@translation(state, name, alignment), percent)
  }
}

fn Session.pair(self, state: State, name: Reference, other: Reference) -> Pair {
  Pair(state.track(@researcher, name), state.track(@researcher, other))
}

fn Session.translation(self, state: State, name: Reference, alignment: Reference) -> Translation {
  Translation(state.track(@researcher, name), state.alignment(@researcher, alignment))
}

// With no count, it sends all the rows that are left.
fn Session.fetch(
  edit self,
  edit connection: listener.Connection,
  id: CursorId,
  count: RowCount?,
) -> Text {
  edit cursor = @cursors.get(id) else fail Refusal.no_cursor
  var sent = 0, output = ""
  while sent != count and cursor.next_row() is some(row) {
    output.add("ROW {rows.format_row(row)}\n")
    sent += 1
    if output.size >= bytes_per_send {
      connection.send(output)
      output.clear()
    }
  }

  connection.send(output)
  if cursor.has_more() { "OK {sent} more" } else { "OK {sent} done" }
}

// Saves the whole of a cursor's result, however much of it has been fetched.
fn Session.save_result(self, id: CursorId, name: Name, selection: Selection) -> Text {
  // **Saved versions.** The new track is made of the features that were collected from this
  // cursor's query, and is on the version that they're on.
  claim before Track.new(version, kept) {
    @cursors.get(id) is some(open)
      and version == open.query.result_genome(selection)
      and any results.collect(query, selected, _) returned collected {
        identical(query, open.query) and selected == selection and kept == collected.features
      }
  }

  cursor = @cursors.get(id) else fail Refusal.no_cursor
  if selection is :rejected and cursor.query is not :lift(_, _) { fail Refusal.not_a_lift }
  genome = cursor.query.result_genome(selection)
  saving.in_turn(@researcher, () => saving.save(@researcher, () => {
    var room = Room(max_rows)
    Results { features, tally, .. } = results.collect(cursor.query, selection, edit room)
    track = cores.compute(() => Track(genome, features)) else fail Canceled {}
    draft = saving.write_draft(@researcher, name, :track(track))

    size = track.features.size()
    reply = match cursor.query {
      :scan(_) | :overlap(_) | :subtract(_) | :upstream(_) => "OK {size}"
      :translate(_) =>
        "OK {size} mapped={tally.mapped} ambiguous={tally.ambiguous} lost={tally.lost}"
      :lift(_, _) => "OK {size} lifted={tally.lifted} rejected={tally.rejected}"
    }

    Prepared { draft, reply }
  })) else fail Refusal.busy
}

// ## Pooling

fn Session.save_pool(self, name: Name, listed: [Reference]) -> Text {
  // What's saved is the track that was made of the listed ones.
  claim before saving.write_draft(_, _, saved) {
    any Session.look_up_pool(_, _, names) returned sources {
      names == listed and any pool.combine(combined, _) returned track {
        identical(combined, sources) and identical(saved, :track(track))
      }
    }
  }

  saving.in_turn(@researcher, () => saving.save(@researcher, () => {
    sources = @look_up_pool(database.state(), listed)
    var room = Room(max_rows)
    track = pool.combine(sources, edit room)
    draft = saving.write_draft(@researcher, name, :track(track))
    Prepared { draft, reply: "OK {track.features.size()}" }
  })) else fail Refusal.busy
}

// The tracks are all read at one moment, and aren't affected by later changes.
fn Session.look_up_pool(self, state: State, listed: [Reference]) -> Pool {
  claim if succeeds {
    result.tracks.size == listed.size and every at in 0..listed.size {
      identical(result.tracks[at], state.track(@researcher, listed[at]))
    }
  }

  var tracks = List<Track>(), size = 0
  for name in listed {
    track = state.track(@researcher, name)

    // A line can list the largest track 2,000 times, and reading them all would hold others up.
    size += track.features.size()
    if size > max_rows { fail Refusal.too_large(max_rows) }
    tracks.push(track)
  }

  Pool(tracks)
}
