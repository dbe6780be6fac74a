// Parses the first line of a request. README.md describes the protocol.
import ./lift { Percent }
import ./names { Name, Reference }
import ./query { Selection }
import ./refusal { Refusal }

pub type CursorId = distinct Int
pub type RowCount = Int where it >= 1

const default_percent = 95

// A query, with the names of what it reads.
pub type QueryRequest =
  | scan(Reference)
  | overlap(Reference, Reference)
  | subtract(Reference, Reference)
  | upstream(Reference, Reference)
  | translate(track: Reference, alignment: Reference)
  | lift(track: Reference, alignment: Reference, Percent)

pub type Command =
  | load(name: Name, genome: Name)
  | align(name: Name, from: Name, to: Name)
  | chain(name: Name, from: Name, to: Name)
  | list
  | drop(Reference)
  | commit(Name, shared_name: Name)
  | open(QueryRequest)
  | fetch(CursorId, count: RowCount?)
  | save(CursorId, name: Name, Selection)
  | close(CursorId)
  | pool(name: Name, tracks: Frozen<List<Reference>>)
  | quit

table Verb  | word: Str   | arguments: Str              | has_rows: Bool {
  load      | "LOAD"      | "NAME GENOME"               | true
  align     | "ALIGN"     | "NAME FROM TO"              | true
  chain     | "CHAIN"     | "NAME FROM TO"              | true
  list      | "LIST"      | ""                          | false
  drop      | "DROP"      | "NAME"                      | false
  commit    | "COMMIT"    | "NAME lab/NAME"             | false
  scan      | "SCAN"      | "TRACK"                     | false
  overlap   | "OVERLAP"   | "TRACK OTHER"               | false
  subtract  | "SUBTRACT"  | "TRACK OTHER"               | false
  upstream  | "UPSTREAM"  | "GENES OTHER"               | false
  translate | "TRANSLATE" | "TRACK ALIGNMENT"           | false
  lift      | "LIFT"      | "TRACK ALIGNMENT [PERCENT]" | false
  fetch     | "FETCH"     | "CURSOR [COUNT]"            | false
  save      | "SAVE"      | "CURSOR NAME [rejected]"    | false
  close     | "CLOSE"     | "CURSOR"                    | false
  pool      | "POOL"      | "NAME TRACK TRACK..."       | false
  quit      | "QUIT"      | ""                          | false
}

// Returns the token in the line that has to begin a connection.
pub fn parse_sign_in(line: Str) -> Text {
  ["AUTH", token] = line.words().list() else fail Refusal.not_signed_in
  token
}

pub fn parse(line: Str) -> Command {
  verb = find_verb(line) else fail Refusal.unknown_command
  words = line.words().list()
  match (verb, words[1..]) {
    (:load, [name, genome]) => :load(parse_name(name), parse_name(genome))
    (:align, [name, from, to]) => {
      if from == to { fail Refusal.same_genome }
      :align(parse_name(name), parse_name(from), parse_name(to))
    }
    (:chain, [name, from, to]) => {
      if from == to { fail Refusal.same_genome }
      :chain(parse_name(name), parse_name(from), parse_name(to))
    }
    (:list, []) => :list
    (:drop, [name]) => :drop(parse_reference(name))
    (:commit, [name, target]) if parse_reference(target) is :shared(shared_name) => {
      :commit(parse_name(name), shared_name)
    }
    (:scan, [track]) => :open(:scan(parse_reference(track)))
    (:overlap, [track, other]) => :open(:overlap(parse_reference(track), parse_reference(other)))
    (:subtract, [track, other]) => :open(:subtract(parse_reference(track), parse_reference(other)))
    (:upstream, [genes, other]) => :open(:upstream(parse_reference(genes), parse_reference(other)))
    (:translate, [track, blocks]) =>
      :open(:translate(parse_reference(track), parse_reference(blocks)))
    (:lift, [track, blocks]) =>
      :open(:lift(parse_reference(track), parse_reference(blocks), default_percent))
    (:lift, [track, blocks, word]) if parse_percent(word) is some(percent) =>
      :open(:lift(parse_reference(track), parse_reference(blocks), percent))
    (:fetch, [cursor]) => :fetch(parse_cursor(cursor), none)
    (:fetch, [cursor, count]) => :fetch(parse_cursor(cursor), parse_count(count))
    (:save, [cursor, name]) => :save(parse_cursor(cursor), parse_name(name), :found)
    (:save, [cursor, name, "rejected"]) => :save(parse_cursor(cursor), parse_name(name), :rejected)
    (:close, [cursor]) => :close(parse_cursor(cursor))
    (:pool, [name, _, _, ..]) =>
      :pool(parse_name(name), Frozen.of(words[2..].map(track => parse_reference(track))))
    (:quit, []) => :quit
    else => fail Refusal.usage("{verb.word} {verb.arguments}".trim_end())
  }
}

// Whether rows follow this line. They do even if its arguments are wrong.
pub fn has_rows(line: Str) -> Bool { find_verb(line)?.has_rows else false }

fn find_verb(line: Str) -> Verb? {
  word = try line.words().first()
  Verb.all.first_where(verb => verb.word == word)
}

fn parse_name(word: Str) -> Name { Name.of(word) else fail Refusal.bad_name }

fn parse_reference(word: Str) -> Reference {
  name = word.strip_prefix(names.shared_prefix) else return :private(parse_name(word))
  :shared(parse_name(name))
}

fn parse_percent(word: Str) -> Percent? { Percent.of(try word.parse_digits(10)) }

fn parse_cursor(word: Str) -> CursorId { CursorId(word.to_int() else fail Refusal.no_cursor) }

fn parse_count(word: Str) -> RowCount {
  number = word.to_int() else fail Refusal.bad_count
  RowCount.of(number) else fail Refusal.bad_count
}
