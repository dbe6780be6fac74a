// Puts the features of several tracks together, so that they can be saved as one.
import cores
import tasks
import ./cursor
import ./genomes { Pool }
import ./room { Room }
import ./track { Feature, Track }

spec fn features_of(tracks: [Track]) -> [Feature] {
  tracks.flat_map(track => track.features.items())
}

// It fails rather than return part of the pool.
pub fn combine(pool: Pool, edit room: Room) -> Track {
  claim if succeeds { result.genome == pool.genome }

  // **Pooling.** Each feature is there as often as in all the listed tracks together.
  claim if succeeds {
    every feature: Feature {
      result.features.items().count_of(feature)
        == pool.tracks.sum(track => track.features.items().count_of(feature))
    }
  }

  // Features in the same place stay in the order of their tracks, and then in their track's order.
  claim if succeeds { result.keeps_ties_of(features_of(pool.tracks)) }

  features = collect(pool, edit room)
  genome = pool.genome
  pooled = cores.compute(() => Track(genome, features)) else fail cursor.Canceled {}
  prove every feature: Feature {
    pooled.features.items().count_of(feature)
      == pool.tracks.sum(track => track.features.items().count_of(feature))
  } by {
    counts_add_up(pool.tracks, feature)
  }

  pooled
}

fn collect(pool: Pool, edit room: Room) -> List<Feature> {
  claim if succeeds { result == features_of(pool.tracks) }

  var features = List<Feature>()
  for done, track in pool.tracks {
    for at in 0..track.features.size() {
      invariant features == features_of(pool.tracks[..done]) + track.features.items()[..at]

      if not tasks.yield_now() { fail cursor.Canceled {} }
      feature = track.features.at(at)
      room.add_row(feature.chromosome.size + feature.name.size)
      features.push(feature)
    }
  }

  features
}

proof fn counts_add_up(tracks: [Track], feature: Feature) {
  claim features_of(tracks).count_of(feature)
    == tracks.sum(track => track.features.items().count_of(feature))

  if tracks.size > 0 { counts_add_up(tracks[..tracks.size - 1], feature) }
}
