// The two kinds of name that callers choose.

// What a country, a rule, a person, an event, a record or a search goes by in paths and in reports.
// It has one spelling, so that "US" and "us" can't be taken for two countries.
pub type Handle = Text where is_handle(it), "must be 1 to 40 lower-case letters, digits or hyphens"

fn is_handle(text: Str) -> Bool {
  1 <= text.size <= 40 and text.bytes.all(byte => byte is 'a'..='z' | '0'..='9' | '-')
}

// A name for people to read. Postgres can't store a NUL.
pub type Name = Text
  where 1 <= it.char_count() <= 200 and not it.bytes.has(0),
    "must be 1 to 200 characters, with no NUL"
