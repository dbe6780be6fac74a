// The tests that datasets have to pass before they can be used together.
import ./alignment { Alignment }
import ./names { Name }
import ./refusal { Refusal }
import ./track { Track }

// Every query that compares two tracks takes them as a Pair.
pub type Pair { pub readonly subject: Track, pub readonly other: Track }
  // **Versions.** Tracks on different genome versions are never compared.
  claim @subject.genome == @other.genome

pub fn Pair.new(subject: Track, other: Track) -> Pair {
  claim succeeds == (subject.genome == other.genome)
  claim if succeeds {
    identical(result.subject, subject) and identical(result.other, other)
  }

  if subject.genome != other.genome { fail Refusal.wrong_genome(subject.genome, other.genome) }
  Pair { subject, other }
}

pub type Translation { pub readonly subject: Track, pub readonly alignment: Alignment }
  // A track is only translated from the version that it's on.
  claim @subject.genome == @alignment.from

pub fn Translation.new(subject: Track, alignment: Alignment) -> Translation {
  claim succeeds == (subject.genome == alignment.from)
  claim if succeeds {
    identical(result.subject, subject) and identical(result.alignment, alignment)
  }

  if subject.genome != alignment.from { fail Refusal.wrong_source(subject.genome, alignment.from) }
  Translation { subject, alignment }
}

// Tracks whose features may go into one track, on `genome`.
pub type Pool { pub readonly genome: Name, pub readonly tracks: List<Track> }
  // No feature is passed off as being on another version.
  claim every track in @tracks { track.genome == @genome or track.features.items().size == 0 }

pub fn Pool.new(tracks: [Track]) -> Pool {
  require not tracks.is_empty()
  claim fails == any track in tracks {
    track.genome != tracks[0].genome and track.features.items().size > 0
  }

  claim if succeeds {
    result.genome == tracks[0].genome and identical(result.tracks, tracks)
  }

  genome = tracks[0].genome
  for track in tracks {
    if track.genome != genome and track.features.size() > 0 {
      fail Refusal.wrong_genome(genome, track.genome)
    }
  }

  Pool { genome, tracks }
}
