// Decides whether the members' shares total more than all the slots. A gap of g needs 1/g of them.
//
// The answer is exact. Floats would be wrong both ways: nine gaps of 9 fill the slots exactly, and
// one more member overloads them however long its gap is.

part proofs/demand

import big { Integer }

// Shares are first added up in units of 1/scale. No list is long enough to overflow an i128.
const scale: i128 = 1 << 70

pub spec fn are_valid(gaps: [Int]) -> Bool {
  every gap in gaps { gap >= 1 }
}

// A number of slots that every gap divides, so that each share of it is a whole number.
pub spec fn common_span(gaps: [Int]) -> Int {
  last = gaps.last() else return 1
  common_span(gaps[..gaps.size - 1]) * last
}

// The slots that the members need out of `span`, with each share rounded down.
pub spec fn slots_needed(gaps: [Int], span: Int) -> Int { gaps.sum(gap => span / max(gap, 1)) }

pub spec fn exceeds_all_slots(gaps: [Int]) -> Bool {
  slots_needed(gaps, common_span(gaps)) > common_span(gaps)
}

pub spec fn is_half_or_less(gaps: [Int]) -> Bool {
  2 * slots_needed(gaps, common_span(gaps)) <= common_span(gaps)
}

// This is `internal` because a `proved require` on a `pub` function would make the release of every
// program that imports the package prove its claims again.
internal fn is_overloaded(gaps: [Int]) -> Bool {
  proved require are_valid(gaps)

  claim result == exceeds_all_slots(gaps)

  // The exact sum is slow, so it's kept for a total that's within rounding error of 1.
  claim before total_share(_) { (slots_needed(gaps, scale) - scale).abs() <= gaps.size }

  proof common_span_is_multiple(gaps)
  proof rounding_loses_little(gaps, scale, common_span(gaps))

  // Each share is rounded down by less than one unit, so this settles all but the closest cases.
  var estimate: i128 = 0
  for at, gap in gaps {
    invariant estimate == slots_needed(gaps[..at], scale) and 0 <= estimate <= at * scale

    estimate += scale / gap
  }

  if estimate > scale { return true }
  if estimate + gaps.size <= scale { return false }

  total = total_share(gaps.sorted())
  proof spans_agree(gaps, total.span.value(), common_span(gaps))
  total.needed.compare(total.span) > 0
}

// The fraction `needed / span`, not necessarily in its lowest terms.
type Share { needed: Integer, span: Integer }

// Adding by halves keeps the factors of each product alike in size, which is far faster than adding
// one share at a time. A stretch of equal gaps costs only a few factors, so callers should sort.
fn total_share(gaps: [Int]) -> Share {
  proved require are_valid(gaps)
  decreases gaps.size

  claim is_multiple_of_all(result.span.value(), gaps)
  claim result.needed.value() == slots_needed(gaps, result.span.value())

  first = gaps.first() else 1
  if gaps.all(gap => gap == first) {
    return Share { needed: Integer.from_int(gaps.size), span: Integer.from_int(first) }
  }

  middle = gaps.size / 2
  left = total_share(gaps[..middle])
  right = total_share(gaps[middle..])
  proof scaling_span(gaps[..middle], left.span.value(), right.span.value())
  proof scaling_span(gaps[middle..], right.span.value(), left.span.value())
  Share {
    needed: left.needed.mul(right.span).add(right.needed.mul(left.span)),
    span: left.span.mul(right.span),
  }
}

pub spec fn is_multiple_of_all(span: Int, gaps: [Int]) -> Bool {
  span >= 1 and every gap in gaps { gap >= 1 and span % gap == 0 }
}
