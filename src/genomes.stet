// The tests that datasets have to pass before a query can use them together.
import ./alignment { Alignment }
import ./refusal { Refusal }
import ./track { Track }

// Every query that compares two tracks takes them as a Pair.
pub type Pair { pub readonly subject: Track, pub readonly other: Track }
  // **Versions.** Tracks on different genome versions are never compared.
  claim @subject.genome == @other.genome

pub fn Pair.new(subject: Track, other: Track) -> Pair {
  claim succeeds == (subject.genome == other.genome)
  claim if succeeds {
    identical(result.subject, subject) and identical(result.other, other)
  }

  if subject.genome != other.genome { fail Refusal.wrong_genome(subject.genome, other.genome) }
  Pair { subject, other }
}

pub type Translation { pub readonly subject: Track, pub readonly alignment: Alignment }
  // A track is only translated from the version that it's on.
  claim @subject.genome == @alignment.from

pub fn Translation.new(subject: Track, alignment: Alignment) -> Translation {
  claim succeeds == (subject.genome == alignment.from)
  claim if succeeds {
    identical(result.subject, subject) and identical(result.alignment, alignment)
  }

  if subject.genome != alignment.from { fail Refusal.wrong_source(subject.genome, alignment.from) }
  Translation { subject, alignment }
}
