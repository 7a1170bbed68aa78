import ./samples { generous, span }

fn split(date: Str) -> Text {
  rules: Rules = [generous("old"), generous("middle", "1948-01-01"), generous("new", "1983-07-01")]
  periods(rules, span(date)).map(period => "{period.rule.name} {period.days}").join(", ")
}

test split {
  "0000-01-01" => "old 0000-01-01"
  "1947-12-31" => "old 1947-12-31"
  "1948-01-01" => "middle 1948-01-01"
  "9999-12-31" => "new 9999-12-31"
  "1983"       => "middle 1983-01/1983-06, new 1983-07/1983-12"
  "1940/1990"  => "old 1940/1947, middle 1948-01/1983-06, new 1983-07/1990-12"
}

test "rules have to cover every day once" {
  (first, second) = (generous("first"), generous("second", "1948-01-01"))
  expect is_timeline([first]) and is_timeline([first, second])
  expect not is_timeline([])
  expect not is_timeline([second])
  expect not is_timeline([first, generous("second")])
  expect not is_timeline([first, second, generous("third", "1948-01-01")])
  expect not is_timeline([first, second, generous("third", "1947-12-31")])
}

test "two rules can't share a name, since a report goes by it" {
  expect not is_timeline([generous("act"), generous("act", "1948-01-01")])
}
