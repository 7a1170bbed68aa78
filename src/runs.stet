// Sets of days, which are kept as lists of spans.
import ./dates { Span }

// Each unbroken run of the spans' days, earliest first.
pub fn runs_of(spans: [Span]) -> List<Span> {
  var runs = List<Span>()
  for span in spans.sorted_by(span => span.first) {
    if runs.last() is some(latest) and span.first <= latest.last + 1 {
      runs[runs.size - 1] = Span { first: latest.first, last: max(latest.last, span.last) }
    } else {
      runs.push(span)
    }
  }

  runs
}

// The days of `wanted` that aren't in `covered`.
pub fn uncovered(wanted: [Span], covered: [Span]) -> List<Span> {
  runs = runs_of(covered)
  wanted.flat_map(span => outside(span, runs))
}

fn outside(span: Span, runs: [Span]) -> List<Span> {
  var found = List<Span>(), next = Int(span.first)
  for run in runs {
    if run.last < next or run.first > span.last { continue }
    if next < run.first { found.push(Span { first: next, last: run.first - 1 }) }
    next = run.last + 1
  }

  if next <= span.last { found.push(Span { first: next, last: span.last }) }
  found
}
