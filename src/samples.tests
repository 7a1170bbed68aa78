// Short ways for tests to write the core's values.
import ./dates { Day, Span }

pub fn span(text: Str) -> Span { Span.read(text) else panic("a test's date is valid") }

pub fn day(text: Str) -> Day { span(text).first }
