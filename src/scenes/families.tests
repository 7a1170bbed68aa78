// The families that the server's tests share.
import ../family { Family, Record, Search, adoption_of, applicant, birth_of }
import ../names { Handle }
import ../samples { add_parent, naturalize, only_applicant, search_of, span }

// It has a row in each of the five tables.
pub fn small_family() -> Family {
  var family = only_applicant("1990-05-01")
  add_parent(edit family, applicant, :mother, "mom", "1958/1960", "kestria", adopted: "1991-02")
  naturalize(edit family, "mom", "us", "1985")
  family.people["mom"].lived_in = ["us", "ca"]
  family.records["decree"] = Record { proves: adoption_of(applicant, "mom"), description: "Decree" }
  family.searches["kept"] = search_of("mom", :renunciation, "kestria", "1950/1979")
  family
}

pub fn birth_record(person: Handle) -> Record {
  Record { proves: birth_of(person), description: "Birth certificate" }
}

pub fn with_births_on_record(take family: Family) -> Family {
  for id, _ in family.people { family.records[id] = birth_record(id) }

  family
}

// ## The usual family, and its variants

// Ann and her father Leo were born in the US, and his father Otto in Arvenia.
pub fn usual_family() -> Family {
  var family = only_applicant("1962-04-12")
  add_parent(edit family, applicant, :father, "dad", "1931-06-02")
  add_parent(edit family, "dad", :father, "grandpa", "1899", "arvenia")
  family.people["dad"].name = "Leo"
  family.people["grandpa"].name = "Otto"
  family
}

// The usual family, with every record and search that Arvenia calls for.
pub fn ready_family() -> Family {
  var family = with_births_on_record(usual_family())
  family.searches["dad"] = search_of("dad", :renunciation, "arvenia", "1931-06-02/1962-04-12")
  family.searches["oath"] = no_us_oath("1899/1931-06-02")
  family.searches["quit"] = search_of("grandpa", :renunciation, "arvenia", "1899/1931-06-02")
  family
}

pub fn no_us_oath(covers: Str) -> Search { search_of("grandpa", :naturalization, "us", covers) }

// Otto naturalized in the US. Leo was born on 1931-06-02, so "1931" leaves the line undetermined.
pub fn with_us_oath(date: Str) -> Family {
  var family = usual_family()
  naturalize(edit family, "grandpa", "us", date)
  family
}

pub fn with_otto_born(born: Str) -> Family {
  var family = usual_family()
  family.people["grandpa"].born = span(born)
  family
}
