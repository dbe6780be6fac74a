// Parses the first line of a request. README.md describes the protocol.
import ./names { Name }
import ./refusal { Refusal }

pub type Command = load(name: Name, genome: Name) | list | drop(Name) | quit

table Verb | word: Str | arguments: Str | has_rows: Bool {
  load     | "LOAD"    | "NAME GENOME"  | true
  list     | "LIST"    | ""             | false
  drop     | "DROP"    | "NAME"         | false
  quit     | "QUIT"    | ""             | false
}

// Returns the token in the line that has to begin a connection.
pub fn parse_sign_in(line: Str) -> Text {
  ["AUTH", token] = line.words().list() else fail Refusal.not_signed_in
  token
}

pub fn parse(line: Str) -> Command {
  verb = find_verb(line) else fail Refusal.unknown_command
  words = line.words().list()
  match (verb, words[1..]) {
    (:load, [name, genome]) => :load(parse_name(name), parse_name(genome))
    (:list, []) => :list
    (:drop, [name]) => :drop(parse_name(name))
    (:quit, []) => :quit
    else => fail Refusal.usage("{verb.word} {verb.arguments}".trim_end())
  }
}

// Whether rows follow this line. They do even if its arguments are wrong.
pub fn has_rows(line: Str) -> Bool { find_verb(line)?.has_rows else false }

fn find_verb(line: Str) -> Verb? {
  word = try line.words().first()
  Verb.all.first_where(verb => verb.word == word)
}

fn parse_name(word: Str) -> Name { Name.of(word) else fail Refusal.bad_name }
