// The names that clients choose. None has a space, so each is one word of a request or a reply.

const name_characters =
  ascii_set_where(c => c is 'a'..='z' | 'A'..='Z' | '0'..='9' | '_' | '-' | '.')

// The name of a track or a genome version.
pub type Name = Text where 1 <= it.size <= 64 and it.bytes.all(c => name_characters.has(c))

// The name of a chromosome or a feature. These come from other tools' files, so they allow more.
pub type Label = Text where 1 <= it.size <= 100 and it.bytes.all(c => c is '!'..='~')
