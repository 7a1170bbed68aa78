// What a country's list of rules means.
part of law

// The rule in force on a day is the last one to have started.
pub spec fn rule_on(rules: Rules, day: Int) -> Rule {
  rules.last_where(rule => rule.starts_on is not some(start) or start.day_number() <= day)
    else rules[0]
}
