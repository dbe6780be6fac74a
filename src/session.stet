// Carries out the commands of a researcher who has signed in.
import cores
import server/listener
import server/rules
import ./names { Name }
import ./protocol { Command }
import ./researcher { Researcher }
import ./rows
import ./state { database, Dataset }
import ./track { Track }
import ./upload

// The most features in one track.
const max_rows = 1_000_000

pub type Session { researcher: Researcher }

pub fn Session.new(researcher: Researcher) -> Session { Session { researcher } }

// Returns the last line of the reply.
pub fn Session.run(edit self, edit connection: listener.Connection, command: Command) -> Text {
  match command {
    :load(name, genome) => @load(edit connection, name, genome)
    :quit => "OK"
  }
}

fn Session.load(self, edit connection: listener.Connection, name: Name, genome: Name) -> Text {
  features = upload.read_rows(edit connection, max_rows, line => rows.parse_feature(line))
  track =
    cores.compute(() => Frozen.of(Track(genome, features))) else fail listener.EndReason.aborted

  @keep(name, :track(track))
  "OK {track.features.size}"
}

// Returns once the dataset is on disk.
fn Session.keep(self, name: Name, dataset: Dataset) {
  database.change(rules.no_caller(), (state, _) => state.add_private(@researcher, name, dataset))
}
