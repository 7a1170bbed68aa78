// Sets of days, which are kept as lists of spans.
part specs/runs

import ./dates { Span }

// Each unbroken run of the spans' days, earliest first.
pub fn runs_of(spans: [Span]) -> List<Span> {
  claim are_runs(result) and result.is_empty() == spans.is_empty()
  claim every day: Int { has_day(result, day) == has_day(spans, day) }

  sorted = spans.sorted_by(span => span.first)
  var runs = List<Span>()
  for at, span in sorted {
    invariant every day: Int { has_day(runs, day) == has_day(sorted[..at], day) }
    invariant every run in runs {
      every next in sorted[at..] { run.first <= next.first }
    }

    if runs.last() is some(latest) and span.first <= latest.last + 1 {
      runs[runs.size - 1] = Span { first: latest.first, last: max(latest.last, span.last) }
    } else {
      runs.push(span)
    }
  }

  runs
}

// The days of `wanted` that aren't in `covered`.
pub fn uncovered(wanted: [Span], covered: [Span]) -> List<Span> {
  claim every day: Int {
    has_day(result, day) == (has_day(wanted, day) and not has_day(covered, day))
  }

  runs = runs_of(covered)
  wanted.flat_map(span => outside(span, runs))
}

fn outside(span: Span, runs: [Span]) -> List<Span> {
  proved require are_runs(runs)
  claim every day: Int {
    has_day(result, day) == (span.has(day) and not has_day(runs, day))
  }

  var found = List<Span>(), next = Int(span.first)
  for at, run in runs {
    invariant next == span.first or (at > 0 and span.first <= next <= runs[at - 1].last + 1)
    invariant every gap in found { gap.last < next }
    invariant every day: Int {
      (has_day(found, day) or next <= day <= span.last)
        == (span.has(day) and not has_day(runs[..at], day))
    }

    if run.last < next or run.first > span.last { continue }
    if next < run.first { found.push(Span { first: next, last: run.first - 1 }) }
    next = run.last + 1
  }

  if next <= span.last { found.push(Span { first: next, last: span.last }) }
  found
}
