// Short ways for tests to write the core's values.
import time { Date }
import ./dates { Day, Span }
import ./law { ParentRole, Rule }
import ./names { Handle }

pub fn span(text: Str) -> Span { Span.read(text) else panic("a test's date is valid") }

pub fn day(text: Str) -> Day { span(text).first }

// A rule under which citizenship always passes to a child by birth, and is never lost.
pub fn generous(name: Handle, starts_on: Str = "") -> Rule {
  Rule {
    name,
    starts_on: Date.parse(starts_on),
    birthright: true,
    passes_through: Set.of(ParentRole.all),
    lost_by: Set(),
  }
}
