import ./refusal { Refusal }
import ./span { Span }
import ./track { Track }

test "a result that's over the limit is refused, and not cut short" {
  feature = Feature {
    chromosome: "chr1",
    span: Span { start: 0, end: 5 },
    name: ".",
    strand: :plus,
  }

  query = Query.scan(Track("hg38", List.filled(3, feature)))
  var enough = Room(3), too_little = Room(2)
  expect collect(query, :found, edit enough).features.size == 3
  expect collect(query, :found, edit too_little) fails Refusal.too_large(2)
}
