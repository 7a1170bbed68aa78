// What a list of spans means.
part of runs

pub spec fn has_day(spans: [Span], day: Int) -> Bool {
  any span in spans { span.has(day) }
}

// They're in order, and no two overlap or touch.
pub spec fn are_runs(spans: [Span]) -> Bool {
  every later in 0..spans.size {
    every earlier in 0..later { spans[earlier].last + 1 < spans[later].first }
  }
}
