// What a caller gets for a screening: the report on the case's own family, and which of the births
// that it needs are on file in other cases.
import error
import format { Flat }
import json { Json }
import server/db { Tx }
import server/http { MaybeStaff }
import ./access { Identity }
import ./checks
import ./countries
import ./dates { Day }
import ./elsewhere { OnFile, RecordedBirth }
import ./family { Family }
import ./family_store
import ./law { Country }
import ./lines { Ancestry }
import ./names { Handle }
import ./screening { Report }

// In JSON it's one object, with the report's fields first.
pub data CaseReport is Json { report: Flat<Report>, on_file_elsewhere: List<OnFile> }

// All that a screening reads from the database.
pub type Sources {
  pub readonly family: Family,
  country: Country,
  places_with_rules: Set<Handle>,
  births_elsewhere: List<RecordedBirth>,
}

// Fails with 404 if the user can't read such a case, or there's no such country.
pub fn load(edit tx: Tx, user: MaybeStaff<Identity>, case_id: Int, code: Handle) -> Sources {
  family = family_store.load(edit tx, access.seen_family(user, case_id))
  places = family.people.values().flat_map(person => person.places())
  names = family.people.map((_, person) => person.name)
  other_families = access.seen_other_families(user, case_id)
  Sources {
    family,
    country: error.found(countries.find(edit tx, code)),
    places_with_rules: countries.entered_among(edit tx, places),
    births_elsewhere: family_store.recorded_births(edit tx, other_families, names),
  }
}

// Fails with a Refusal if the family doesn't pass its checks.
pub fn CaseReport.new(sources: Sources, today: Day) -> CaseReport {
  family = sources.family
  narrowed_people = checks.before_screening(family, today)
  ancestry = Ancestry(narrowed_people) catch _ {
    panic("a family is only saved if it's within the limits on lines")
  }

  report = screening.screen(
    ancestry, family.records, family.searches, sources.country, sources.places_with_rules,
  )
  on_file_elsewhere =
    elsewhere.on_file(report.documents_needed, family.people, sources.births_elsewhere)
  CaseReport { report: Flat(report), on_file_elsewhere }
}
