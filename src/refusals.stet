// The reasons for refusing a family, and how a client is told of one.
import error

pub table Flaw         | message: Literal {
  no_applicant         | "one person must be called applicant"
  unknown_parent       | "this parent isn't among the people"
  second_birth_parent  | "a person has only one mother and one father by birth"
  own_ancestor         | "nobody can be their own ancestor"
  parent_not_older     | "a parent must be born before their child"
  parent_too_young     | "a birth parent must be at least 10 at their child's birth"
  before_birth         | "this can't have happened before the person was born"
  in_future            | "this date hasn't come yet"
  unknown_fact         | "this record is of something that isn't in the case"
  unknown_person       | "this search is of someone who isn't in the case"
  contradicted         | "searches cover every day on which this could have happened"
  different_person     | "records or searches name the person whom this one would replace"
  too_many_people      | "a case can't have more than 200 people"
  too_many_records     | "a case can't have more than 1000 records"
  too_many_searches    | "a case can't have more than 300 searches"
  too_many_lines       | "a case can't have more than 500 lines"
  too_many_generations | "a line can't go back more than 12 generations"
}

// The field is the flaw's path in the family's JSON.
pub data Refusal { flaw: Flaw, field: Text }

pub fn Refusal.to_error(self) -> error.Error {
  error.with_field(error.new(422, "{@flaw.message}", code: "{@flaw}"), @field)
}
