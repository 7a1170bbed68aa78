// Which lines a family has, and who is linked to its applicant.
part of lines

// Each person is a parent of the next, and the last is the applicant.
pub spec fn is_chain(chain: [Handle], people: People) -> Bool {
  chain.size > 0
    and chain[chain.size - 1] == applicant
    and every at in 1..chain.size { is_parent(chain[at - 1], chain[at], people) }
}

pub spec fn is_parent(parent: Handle, child: Handle, people: People) -> Bool {
  people.get(child) is some(person) and person.parents.has(parent)
}

// They're the applicant, or an ancestor by birth or adoption.
pub spec fn is_linked(id: Handle, people: People) -> Bool {
  any chain: Chain { is_chain(chain, people) and chain[0] == id }
}

// A line starts with a birth or a naturalization in the country, or else at the top of a branch
// that has neither.
pub spec fn is_line(line: Line, people: People, country: Handle) -> Bool {
  is_chain(line.chain, people) and starts_with(line.origin, line.chain, people, country)
}

pub spec fn starts_with(origin: Origin, chain: [Handle], people: People, country: Handle) -> Bool {
  chain.size > 0 and people.get(chain[0]) is some(ancestor) and match origin {
    :no_tie => ancestor.parents.is_empty() and every id in chain {
      people.get(id) is some(person) and not has_tie(person, country)
    }
    else => is_tie(origin, ancestor, country)
  }
}

pub spec fn is_tie(origin: Origin, person: Person, country: Handle) -> Bool {
  match origin {
    :birth => person.born_in == country
    :naturalization(id) => person.events.get(id) is some(event)
      and event.kind == :naturalization
      and event.country == country
    :no_tie => false
  }
}

pub spec fn has_tie(person: Person, country: Handle) -> Bool {
  any origin: Origin { is_tie(origin, person, country) }
}
