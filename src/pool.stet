// Puts the features of several tracks together, so that they can be saved as one.
import tasks
import ./cursor
import ./genomes { Pool }
import ./room { Room }
import ./track { Feature }

// Takes the tracks in the order that they were listed. It fails rather than return part of them.
pub fn collect(pool: Pool, edit room: Room) -> List<Feature> {
  var features = List<Feature>()
  for track in pool.tracks {
    for at in 0..track.features.size() {
      if not tasks.yield_now() { fail cursor.Canceled {} }
      feature = track.features.at(at)
      room.add_row(feature.chromosome.size + feature.name.size)
      features.push(feature)
    }
  }

  features
}
