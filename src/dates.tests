import ./samples { day, span }

fn ends(text: Str) -> Text? {
  found = try Span.read(text)
  "{Date.from_day_number(found.first)} {Date.from_day_number(found.last)}"
}

test ends {
  "1921-03-04"      => "1921-03-04 1921-03-04"
  "1920-02"         => "1920-02-01 1920-02-29"
  "1921"            => "1921-01-01 1921-12-31"
  "1919/1923-06"    => "1919-01-01 1923-06-30"
  "1921-06-15/1921" => "1921-06-15 1921-12-31"
  "0000/9999"       => "0000-01-01 9999-12-31"
  "1923/1919"       => none
  "1921-02-29"      => none
  "1921-13"         => none
  "1921/"           => none
  "/1921"           => none
  "1919/1920/1921"  => none
  "921"             => none
  "about 1921"      => none
  ""                => none
}

test "a date is written as briefly as it was given" {
  text = each("1921-03-04", "1921-03", "1921", "1919/1923", "1919-02/1923-06", "0800")
  expect "{span(text)}" == text
}

test "any date reads back as it was written" (date: Span) { expect Span.read("{date}") == date }

test age {
  day("1950-06-15"), day("1968-06-14") => 17
  day("1950-06-15"), day("1968-06-15") => 18
  day("1950-06-15"), day("1950-06-15") => 0
  day("1952-02-29"), day("1970-02-28") => 17
  day("1952-02-29"), day("1970-03-01") => 18
}
