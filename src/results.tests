import ./refusal { Refusal }
import ./span { Span }
import ./track { Track }

test "a result that's over the limit is refused, and not cut short" {
  feature = Feature {
    chromosome: "chr1",
    span: Span { start: 0, end: 5 },
    name: ".",
    strand: :plus,
  }

  query = Query.scan(Track("hg38", List.filled(3, feature)))
  expect collect(query, 3).features.size == 3
  expect collect(query, 2) fails Refusal.too_large(2)
}
