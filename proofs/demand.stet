// Lemmas about adding up shares.

part of demand

pub proof fn common_span_is_multiple(gaps: [Int]) {
  require are_valid(gaps)

  claim is_multiple_of_all(common_span(gaps), gaps)

  if not gaps.is_empty() { common_span_is_multiple(gaps[..gaps.size - 1]) }
}

proof fn scaling_span(gaps: [Int], span: Int, factor: Int) {
  require is_multiple_of_all(span, gaps), factor >= 1

  claim is_multiple_of_all(span * factor, gaps)
  claim slots_needed(gaps, span * factor) == slots_needed(gaps, span) * factor

  sum_scaled(gaps, factor, gap => span / max(gap, 1), gap => span * factor / max(gap, 1))
}

// Whether demand exceeds the slots doesn't depend on which common multiple it's measured over.
proof fn spans_agree(gaps: [Int], a: Int, b: Int) {
  require is_multiple_of_all(a, gaps), is_multiple_of_all(b, gaps)

  claim (slots_needed(gaps, a) > a) == (slots_needed(gaps, b) > b)

  scaling_span(gaps, a, b)
  scaling_span(gaps, b, a)
}

proof fn rounding_loses_little(gaps: [Int], units: Int, span: Int) {
  require units >= 1, is_multiple_of_all(span, gaps)

  claim slots_needed(gaps, units) * span <= slots_needed(gaps, span) * units
  claim slots_needed(gaps, span) * units <= (slots_needed(gaps, units) + gaps.size) * span

  if gaps.last() is some(last) {
    rounding_loses_little(gaps[..gaps.size - 1], units, span)
    prove units / last * span <= span / last * units <= (units / last + 1) * span
  }
}

pub proof fn exceeds_in_any_order(gaps: [Int], reordered: [Int]) {
  require is_permutation(gaps, reordered)

  claim are_valid(gaps) == are_valid(reordered)
  claim if are_valid(gaps) { exceeds_all_slots(gaps) == exceeds_all_slots(reordered) }

  // The common span of either order is a multiple of all the gaps, so either will do.
  if are_valid(gaps) {
    common_span_is_multiple(gaps)
    common_span_is_multiple(reordered)
    spans_agree(gaps, common_span(gaps), common_span(reordered))
  }
}

pub proof fn fewer_need_no_more(gaps: [Int], count: Int) {
  require are_valid(gaps), is_half_or_less(gaps), 0 <= count <= gaps.size

  claim is_half_or_less(gaps[..count])

  fewer = gaps[..count]
  common_span_is_multiple(gaps)
  common_span_is_multiple(fewer)
  prove 2 * slots_needed(fewer, common_span(gaps)) <= common_span(gaps)
  scaling_span(fewer, common_span(gaps), common_span(fewer))
  scaling_span(fewer, common_span(fewer), common_span(gaps))
}
