// Lets other modules' tests act as a researcher without a connection.
pub fn named(name: Str) -> Researcher { Researcher { name } }
