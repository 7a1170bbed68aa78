import ./samples { sample_law, span }

// The verdict, and then each obstacle, with a question mark if it isn't certain.
fn Finding.summary(self) -> Text {
  var words: List<Text> = [@verdict.name]
  for obstacle in @obstacles {
    name: Text = match obstacle.cause {
      :no_birthright => "no_birthright"
      :bar(bar) => bar.name
      :loss(loss, _) => loss.event
    }

    words.push(if obstacle.is_certain { name } else { "{name}?" })
  }

  words.join(" ")
}

fn oath(date: Str) -> Loss {
  Loss { event: "oath", cause: :foreign_naturalization, date: span(date) }
}

fn child(born: Str, role: ParentRole = :father) -> Descent {
  Descent { parent: Status {}, role, born: span(born), generations_abroad: 1 }
}

fn judged(descent: Descent) -> Text { judge_descent(sample_law(), descent).summary() }

fn born_in_country(born: Str) -> Text { judge_birth(sample_law(), span(born)).summary() }

test born_in_country {
  "1900/1983-06-30" => "passes"
  "1983"            => "undetermined no_birthright?"
  "1983-07-01"      => "breaks no_birthright"
}

fn born_to_mother(born: Str) -> Text { judged(child(born, :mother)) }

test born_to_mother {
  "1947-12-31" => "breaks parent_cannot_pass"
  "1948-01-01" => "passes"
  "1947/1948"  => "undetermined parent_cannot_pass?"
  "1948/1999"  => "passes"
}

fn father_naturalized_abroad(sworn: Str, born: Str) -> Text {
  judged(Descent { ..child(born), parent: Status { losses: [oath(sworn)] } })
}

test father_naturalized_abroad {
  "1920-05-02", "1920-05-01" => "passes"
  "1920-05-01", "1920-05-01" => "breaks oath"
  "1920", "1920-05-01"       => "undetermined oath?"
  "1921/1960", "1920"        => "passes"
  "1920", "1960"             => "breaks oath"
  "1948", "1960"             => "passes"
  "1947/1948", "1960"        => "undetermined oath?"
}

fn father_naturalized_here(gained: Str, born: Str) -> Text {
  parent = Status { naturalized: span(gained), losses: [oath("1910")] }
  judged(Descent { ..child(born), parent })
}

test father_naturalized_here {
  "1920-05-01", "1920-05-01" => "passes"
  "1920-05-02", "1920-05-01" => "breaks parent_not_yet_citizen"
  "1909", "1920"             => "breaks oath"
  "1909/1911", "1920"        => "undetermined oath?"
}

fn adopted(born: Str, on: Str) -> Text { judged(Descent { ..child(born), adopted: span(on) }) }

test adopted {
  "1990-06-15", "2008-06-14" => "passes"
  "1990-06-15", "2008-06-15" => "breaks adopted_too_late"
  "1990", "2008-06-15"       => "undetermined adopted_too_late?"
  "1980", "1990"             => "breaks adoption_not_recognized"
}

fn adoption_doubts(born: Str, on: Str) -> (Bool, Bool) {
  doubts = descent_doubts(sample_law(), Descent { ..child(born), adopted: span(on) })
  (doubts.birth, doubts.adoption)
}

// Adoption counts for a birth from 1983-07-01.
test adoption_doubts {
  "1990", "2008"                       => (true, true)
  "1950/1999", "2001-01/2001-06"       => (true, false)
  "1950/1999", "2001-01/2001-07-01"    => (true, true)
  "1992-02-29/1992-03-01", "2009/2011" => (false, true)
  "1992-02-28/1992-02-29", "2009/2011" => (true, true)
}

fn born_abroad(born: Str, generations_abroad: Size) -> Text {
  judged(Descent { ..child(born), generations_abroad })
}

test born_abroad {
  "1990", 2 => "passes"
  "1990", 3 => "breaks generation_limit"
  "1980", 3 => "passes"
}

test "a step breaks if every birth date fails, even for different reasons" {
  parent = Status { losses: [oath("1947-06-01")] }
  expect judged(Descent { ..child("1947/1948", :mother), parent })
    == "breaks parent_cannot_pass? oath?"
}

fn applicant_naturalized_abroad(sworn: Str) -> Text {
  judge_retention(sample_law(), Status { losses: [oath(sworn)] }).summary()
}

test applicant_naturalized_abroad {
  "1947"      => "breaks oath"
  "1947/1948" => "undetermined oath?"
  "1948"      => "passes"
}
