// What's true of ages.
part of dates

// The claims about adoption share `age` with the code, so this says what it is.
pub proof fn age_turns_on_birthday(born: Day, on: Day, years: Int) {
  claim (age(born, on) >= years) == (as_number(on) >= as_number(born) + years * 10_000)
}

// 1921-03-04 is 19210304.
spec fn as_number(day: Day) -> Int {
  date = Date.from_day_number(day)
  date.year * 10_000 + date.month * 100 + date.day
}

// Nobody is older for being born later, or on an earlier day.
pub proof fn age_grows(born: Day, on: Day, born_earlier: Day, on_later: Day) {
  require born_earlier <= born, on <= on_later
  claim age(born, on) <= age(born_earlier, on_later)
}
