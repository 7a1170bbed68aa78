import ./samples { span }

fn otto() -> Person {
  Person { name: "Otto", born: span("1899"), born_in: "arvenia" }
}

fn otto_in(case_id: Int) -> RecordedBirth {
  RecordedBirth { case_id, name: "Otto", born: span("1899-03-04"), born_in: "arvenia" }
}

fn is_otto(name: Name, born: Str, born_in: Handle) -> Bool {
  RecordedBirth { case_id: 2, name, born: span(born), born_in }.is_of(otto())
}

test is_otto {
  "Otto", "1899-03-04", "arvenia"      => true
  "Otto", "1800/1950", "arvenia"       => true
  "Otto", "1899-12-31/1902", "arvenia" => true
  "Otto", "1890/1899-01-01", "arvenia" => true
  "Otto", "1900/1902", "arvenia"       => false
  "Otto", "1890/1898", "arvenia"       => false
  "otto", "1899", "arvenia"            => false
  "Otto ", "1899", "arvenia"           => false
  "Otto", "1899", "us"                 => false
}

test "a birth lists its lowest five cases, in order and once each" {
  births = [10, 7, 2, 2, 11, 9, 7, 30].map(id => otto_in(id))
  expect lowest_cases(otto(), births) == [2, 7, 9, 10, 11]
}

test "just the births that are both needed and on file are listed, in byte order" {
  ids: List<Handle> = ["ab", "a-c", "9", "10", "stranger", "sworn"]
  var people = Map.of(ids, id => (id, otto()))
  people["stranger"].name = "Max"
  needed = ids[..5].map(id => birth_of(id)) + [family.event_of("sworn", "oath", :naturalization)]
  expect on_file(needed, people, [otto_in(2)]).map(entry => entry.person)
    == ["10", "9", "a-c", "ab"]
  expect on_file(needed, people, []) == []
}
