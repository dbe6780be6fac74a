// Says what each query has to find for a feature, in terms of whole tracks and with no index or
// page in sight. Only claims use this module.
import ./alignment { Block }
import ./chart { Piece }
import ./query { Finding, Query, Row }
import ./track { Feature }

// Every track and alignment is in order when it's made. That the store gives it back that way is
// only tested, so the claims about queries have this as their condition.
pub spec fn reads_in_order(query: Query) -> Bool {
  match query {
    :scan(_) => true
    :overlap(pair) | :subtract(pair) | :upstream(pair) => pair.other.is_in_order()
    :translate(translation) | :lift(translation, _) => translation.alignment.is_in_order()
  }
}

// ## A whole result

pub spec data Answer { feature: Feature, findings: List<Finding> }

pub spec fn Answer.rows(self) -> [Row] {
  @findings.map(finding => Row { feature: @feature, finding })
}

pub spec fn rows_of(answered: [Answer]) -> [Row] { answered.flat_map(answer => answer.rows()) }

// These are the right answers for the subject's first `count` features, in order.
pub spec fn are_first_answers(query: Query, answered: [Answer], count: Int) -> Bool {
  features = query.subject().features.items()
  answered.size == count and count <= features.size and every at in 0..count {
    answered[at].feature == features[at]
      and (not reads_in_order(query) or is_answer(query, features[at], answered[at].findings))
  }
}

pub spec fn are_all_answers(query: Query, answered: [Answer]) -> Bool {
  are_first_answers(query, answered, query.subject().features.items().size)
}

// ## One feature

pub spec fn is_answer(query: Query, feature: Feature, findings: [Finding]) -> Bool {
  here = feature.chromosome
  match query {
    :scan(_) => findings == [:itself]
    :overlap(pair) => are_overlaps(findings, feature, pair.other.features_on(here))
    :subtract(pair) => are_remainders(findings, feature, pair.other.features_on(here))
    :upstream(pair) => are_nearest(findings, feature, pair.other.features_on(here))
    :translate(translation) => are_pieces(findings, feature, translation.alignment.blocks_on(here))
    :lift(translation, percent) => findings is [:judged(outcome)]
      and outcome.is_right(feature.span, translation.alignment.blocks_on(here), percent)
  }
}

// Each feature that overlaps is reported once, with the positions that the two have in common.
pub spec fn are_overlaps(findings: [Finding], feature: Feature, others: [Feature]) -> Bool {
  met = others.filter(other => other.span.overlaps(feature.span))
  findings.size == met.size and every at in 0..met.size {
    findings[at] is :overlap(other, common)
      and other == met[at]
      and common.start == max(feature.span.start, other.span.start)
      and common.end == min(feature.span.end, other.span.end)
  }
}

// The parts hold exactly the positions that nothing covers, and no two of them even touch.
pub spec fn are_remainders(findings: [Finding], feature: Feature, others: [Feature]) -> Bool {
  (every finding in findings { finding is :remainder(_) })
    and (every position: Int {
      (any finding in findings { finding is :remainder(part) and part.holds(position) })
        == (feature.span.holds(position) and not any other in others { other.span.holds(position) })
    })
    and every later in 0..findings.size {
      every earlier in 0..later {
        findings[earlier] is :remainder(one)
          and findings[later] is :remainder(other)
          and one.end < other.start
      }
    }
}

// Each feature that ties for nearest is reported once, with its distance.
pub spec fn are_nearest(findings: [Finding], gene: Feature, others: [Feature]) -> Bool {
  if gene.strand is :unstranded { return findings == [:no_direction] }
  nearest = others.filter(other => is_nearest(gene, other, others))
  if nearest.size == 0 { return findings == [:nothing_upstream] }
  findings.size == nearest.size and every at in 0..nearest.size {
    findings[at] is :upstream(other, distance)
      and other == nearest[at]
      and distance == gap(gene, other)
  }
}

pub spec fn is_nearest(gene: Feature, candidate: Feature, others: [Feature]) -> Bool {
  gap(gene, candidate) >= 0
    and every other in others { not 0 <= gap(gene, other) < gap(gene, candidate) }
}

// It's negative unless `other` lies wholly on the side that the gene is read from.
spec fn gap(gene: Feature, other: Feature) -> Int {
  if gene.strand is :plus {
    gene.span.start - other.span.end
  } else {
    other.span.start - gene.span.end
  }
}

// The pieces are numbered in order, have each position once, and say truly what became of it.
pub spec fn are_pieces(findings: [Finding], feature: Feature, blocks: [Block]) -> Bool {
  pieces = pieces_in(findings)
  (every at in 0..findings.size {
    findings[at] is :piece(_, number, count) and number == at + 1 and count == findings.size
  })
    and chart.tile(pieces, feature.span.start, feature.span.end)
    and chart.are_right(pieces, blocks)
}

pub spec fn pieces_in(findings: [Finding]) -> [Piece] {
  findings.filter_map(finding => if finding is :piece(piece, _, _) { piece } else { none })
}
