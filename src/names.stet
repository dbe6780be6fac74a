// The names that clients choose. None has a space, so each is one word of a request or a reply.

const name_characters =
  ascii_set_where(c => c is 'a'..='z' | 'A'..='Z' | '0'..='9' | '_' | '-' | '.')

// The name of a track or a genome version.
pub type Name = Text where 1 <= it.size <= 64 and it.bytes.all(c => name_characters.has(c))

// The name of a chromosome or a feature. These come from other tools' files, so they allow more.
pub type Label = Text where 1 <= it.size <= 100 and it.bytes.all(c => c is '!'..='~')

pub const shared_prefix = "lab/"

// Says which dataset a client means: one of their own, or one that the laboratory shares.
pub type Reference = private(Name) | shared(Name)

pub fn Reference.text(self) -> Text {
  match self {
    :private(name) => name
    :shared(name) => "{shared_prefix}{name}"
  }
}
