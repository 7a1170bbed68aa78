// A country's dated rules, and which of them is in force on a day.
part proofs/law, specs/law

import json { Json }
import sql { Row }
import time { Date }
import ./dates { Day, Span }
import ./names { Handle, Name }

pub type ParentRole = mother | father
pub ParentRole is Json, Row

pub type LossCause = foreign_naturalization | renunciation
pub LossCause is Json, Row

pub type Age = Int where 1 <= it <= 150
pub type Generations = Int where 0 <= it <= 100

pub data Rule is Json, Row {
  name: Handle,
  // It's in force from this day until the next rule starts. The first rule has no start.
  starts_on: Date? = none,
  // Whether being born in the country is enough to be its citizen.
  birthright: Bool,
  passes_through: Set<ParentRole>,
  // With none, citizenship never passes to an adopted child.
  adopted_before_age: Age? = none,
  // How many generations in a row may be born abroad. With none, there's no limit.
  max_generations_abroad: Generations? = none,
  lost_by: Set<LossCause>,
}

pub const max_rules = 30

// Exactly one of these is in force on any day.
pub type Rules = List<Rule>
  where is_timeline(it),
    "must be 1 to 30 rules with different names, in order of starts_on, which only the first lacks"

pub data Country is Json { code: Handle, name: Name, rules: Rules }

fn is_timeline(rules: [Rule]) -> Bool {
  1 <= rules.size <= max_rules
    and rules[0].starts_on is none
    and rules.all(rule => rules.count(other => other.name == rule.name) == 1)
    and every i in 1..rules.size { rules[i - 1].first_day() < rules[i].first_day() }
}

fn Rule.first_day(self) -> Day {
  if @starts_on is some(date) { date.day_number() } else { dates.first_day }
}

// Some days on all of which one rule is in force.
pub data Period { days: Span, rule: read Rule }

// Splits a span wherever the law changes, earliest first.
pub fn periods(rules: Rules, span: Span) -> List<Period> {
  claim every day: Int {
    span.has(day) == any period in result { period.days.has(day) }
  }

  claim every period in result {
    every day: Int {
      if period.days.has(day) { identical(period.rule, rule_on(rules, day)) }
    }
  }

  var found = List<Period>()
  found.reserve(rules.size)
  for i, rule in rules {
    invariant every day: Int {
      (span.has(day) and (i == rules.size or day < rules[i].first_day()))
        == any period in found { period.days.has(day) }
    }

    proof rule_lasts(rules, i)

    first = max(span.first, rule.first_day())
    last = if i + 1 < rules.size { min(span.last, rules[i + 1].first_day() - 1) } else { span.last }
    if first <= last { found.push(Period { days: Span { first, last }, rule }) }
  }

  found
}
