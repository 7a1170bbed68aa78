// Why each period has the rule that's in force on its days.
part of law

// A rule is in force from its start until the next one's.
proof fn rule_lasts(rules: Rules, at: Int) {
  require 0 <= at < rules.size
  claim every day: Day {
    if rules[at].first_day() <= day and (at + 1 == rules.size or day < rules[at + 1].first_day()) {
      identical(rule_on(rules, day), rules[at])
    }
  }
}
