// Carries out the commands of a researcher who has signed in.
import cores
import server/listener
import server/rules
import ./names { Name }
import ./protocol { Command }
import ./researcher { Researcher }
import ./rows
import ./saving
import ./state { database }
import ./track { Track }
import ./upload

// The most features in one track.
const max_rows = 2_000_000

pub type Session { researcher: Researcher }

pub fn Session.new(researcher: Researcher) -> Session { Session { researcher } }

// Sends the reply's rows, if it has any, and returns its last line.
pub fn Session.run(edit self, edit connection: listener.Connection, command: Command) -> Text {
  match command {
    :load(name, genome) => @load(edit connection, name, genome)
    :list => @list(edit connection)
    :drop(name) => {
      database.change(rules.no_caller(), (state, _) => state.drop_dataset(@researcher, name))
      "OK"
    }
    :quit => "OK"
  }
}

fn Session.load(self, edit connection: listener.Connection, name: Name, genome: Name) -> Text {
  size = saving.in_turn(@researcher, () => {
    features = upload.read_rows(edit connection, max_rows, line => rows.parse_feature(line))
    track = cores.compute(() => Track(genome, features)) else fail listener.EndReason.aborted
    saving.save(@researcher, name, :track(track))
    track.features.size()
  }) else upload.refuse(edit connection, :busy)

  "OK {size}"
}

fn Session.list(self, edit connection: listener.Connection) -> Text {
  listings = database.state().list(@researcher)
  lines = listings.map(listing => {
    "ROW {listing.name} {listing.entry.kind.describe()} {listing.entry.size}\n"
  })

  connection.send(lines.join(""))
  "OK {listings.size}"
}
