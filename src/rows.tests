test "a feature's name and strand are optional, and either tabs or spaces separate its fields" {
  gene = Feature { chromosome: "chr1", span: Span { start: 0, end: 5 }, name: "g", strand: :minus }
  expect parse_feature("chr1 0  5 g -\t ") == gene
  expect parse_feature("chr1\t0  5 g\t-") fails :spaced_column
  expect parse_feature(" chr1\t0\t5\tg\t-\t\t") == gene
  expect parse_feature("chr1 0 5 g") == Feature { ..gene, strand: :unstranded }
  expect parse_feature("chr1 0 5") == Feature { ..gene, name: ".", strand: :unstranded }
}

test "a malformed feature is refused with its reason" {
  expect parse_feature("chr1 5") fails :feature_fields
  expect parse_feature("chr1 0 5 g 900 +") fails :feature_fields
  expect parse_feature("chr1 0 5 g 900") fails :strand
  expect parse_feature("chr1 5 5") fails :empty
  expect parse_feature("chr1 6 5") fails :empty
  expect parse_feature(
    "chr1 0 {each("-1", "1e3", "1000000000001", "9".repeat(30))}"
  ) fails :position
  expect parse_feature("chr1 0 5 {each("gène", "g".repeat(101))}") fails :label
}

expect parse_feature("chr1 0 1000000000000").span.end == 1_000_000_000_000

test "a malformed block is refused with its reason" {
  expect parse_block("chr1 0 5 chr2 10 15") fails :block_fields
  expect parse_block("chr1 0 5 chr2 10 16 +") fails :unequal_sizes
  expect parse_block("chr1 0 5 chr2 15 10 -") fails :empty
  expect parse_block("chr1 0 5 chr2 10 15 .") fails :direction
}

test "a block's route leads to its target, even at the ends of the range" {
  places = ["0 5", "999999999995 1000000000000"]
  target = each(places)
  block = parse_block("chr1 {each(places)} chr2 {target} {each("+", "-")}")
  expect format_span(block.route.image(block.span)) == target
}

test "a chain's score and ID are ignored, and its ID may be left out" {
  source = Side { chromosome: "a", size: 9, start: 1, end: 2 }
  target = Side { chromosome: "b", size: 8, start: 3, end: 4 }
  line = "chain {each("900", "-1.5e+20")} a 9 + 1 2\tb 8 - 3 4{each("", " 7", "\tx\t")}"
  expect parse_chain_line(line) == :header(Header { source, target, is_reversed: true })
}

test "a malformed line of a chain file is refused with its reason" {
  expect parse_chain_line(
    each("chain", "chain 1 2", "chain 0 a 9 + 1 2 b 8 - 3")
  ) fails :chain_header
  expect parse_chain_line("chain 0 a 9 + 1 2 b 8 - 3 4 id more") fails :chain_header
  expect parse_chain_line("chain 0 a 9 - 1 2 b 8 - 3 4") fails :chain_strand
  expect parse_chain_line("chain 0 a 9 + 1 2 b 8 . 3 4") fails :chain_strand
  expect parse_chain_line("chain 0 a 9 + 1 2 b 1000000000001 - 3 4") fails :position
  expect parse_chain_line("chain 0 è 9 + 1 2 b 8 - 3 4") fails :label
  expect parse_chain_line(each("5 1", "5 1 1 1")) fails :chain_step
  expect parse_chain_line(each("-5", "5 -1 0", "5 0 x")) fails :position
  expect parse_chain_line("\t\t5") fails :empty_column
}

test "no line makes a parser panic" (line: List<u8>) {
  _ = parse_block(line) catch _ {}
  _ = parse_feature(line) catch _ {}
  _ = parse_chain_line(line) catch _ {}
}

test "a feature that's written reads back the same" (span: Span, strand: Strand) {
  written = Feature { chromosome: "HLA-A*01:01", span, name: "a|b", strand }
  expect parse_feature(format_feature(written)) == written
}

// ## Columns
// Most of these would be valid in several columns, so a row can still parse if they're moved.
table Cell | text: Str {
  empty    | ""
  spaces   | "  "
  low      | "100"
  middle   | "200"
  high     | "300"
  plus     | "+"
  padded   | " 400 "
  numbers  | "100 200"
  stranded | "500 -"
}

// Every row of this many cells.
fn rows_of_cells(count: Int) -> List<List<Cell>> {
  if count == 0 { return [[]] }
  rows_of_cells(count - 1).flat_map(row => Cell.all.map(cell => row + [cell]))
}

fn tabbed(cells: [Cell]) -> Text { cells.map(cell => cell.text).join("\t") }

fn column(cells: [Cell], at: Int) -> Text {
  cell = cells.get(at) else return "."
  if cell.text.is_blank() { "." } else { cell.text.trim() }
}

test "each field of a feature comes from its own column, or the row is refused" {
  for cells in rows_of_cells(each(2..=6)) {
    parsed = parse_feature(tabbed(cells)) catch _ { continue }
    expect format_feature(parsed) == List.filled_by(5, at => column(cells, at)).join(" ")
  }
}

test "no byte in a column, or in place of one, moves the others" {
  odd: List<u8> = [u8(each(0..256))]
  for name in [odd, concat(["g", odd, "+"])] {
    parsed = parse_feature(concat(["chr1\t0\t5\t", name, "\t-"])) catch _ { continue }
    expect parsed.name.bytes == name and parsed.strand == :minus
  }
}

test "a block is refused if any of its columns is empty, even with a column to spare" {
  var cells: List<Cell> = [:low, :low, :middle, :low, :middle, :high, :plus]
  _ = parse_block(tabbed(cells))
  cells.insert(each(0..cells.size), each(Cell.empty, Cell.spaces))
  expect parse_block(tabbed(cells)) fails _
}
