// Finds every line along which a country's citizenship could have reached the applicant.
import ./family { Family, People, Person, Refusal, applicant }
import ./names { Handle }

// These bound the size of a report. Cousins who marry can double the lines in each generation.
pub const max_generations = 12
pub const max_lines = 500

// An ancestor, then each child in turn, down to the applicant.
pub type Chain = List<Handle>

// How the first person of a line may have got the citizenship.
pub type Origin = birth | naturalization(event: Handle) | no_tie

pub data Line { chain: Chain, origin: Origin }

// A family's people, with a chain for each way up from the applicant.
pub type Ancestry { pub readonly people: People, chains: List<Chain> }
  claim @chains.has([applicant])
  claim every chain in @chains { is_continued(chain, @people, @chains) }

// The family must have passed its check. This fails with a Refusal if it's too large to screen.
pub fn Ancestry.new(family: Family) -> Ancestry {
  Ancestry { people: family.people, chains: chains_in(family.people) }
}

pub fn Ancestry.person(self, id: Handle) -> read Person { person_in(@people, id) }

fn person_in(people: People, id: Handle) -> read Person {
  people.get(id) else panic("a checked family has the applicant, and every parent")
}

// Nearer ancestors come first.
fn chains_in(people: People) -> List<Chain> {
  // No way up is left out.
  claim if succeeds {
    result.has([applicant]) and every chain in result { is_continued(chain, people, result) }
  }

  var chains: List<Chain> = [[applicant]], done = 0, lines = 0
  while done < chains.size {
    invariant every chain in chains[..done] { is_continued(chain, people, chains) }

    chain = chains[done]
    ancestor = person_in(people, chain[0])
    lines += 1 + ancestor.events.count((_, event) => event.kind == :naturalization)
    if lines > max_lines { fail Refusal { flaw: :too_many_lines, field: "people" } }
    if chain.size - 1 > max_generations {
      fail Refusal { flaw: :too_many_generations, field: "people.{chain[0]}" }
    }

    chains += ancestor.parents.keys().map(parent => [parent] + chain)
    done += 1
  }

  chains
}

spec fn is_continued(chain: Chain, people: People, chains: [Chain]) -> Bool {
  chain.first() is some(id)
    and people.get(id) is some(ancestor)
    and every parent, _ in ancestor.parents {
      any longer in chains { longer == [parent] + chain }
    }
}

// There's a line for each birth and each naturalization in the country, on each chain. A branch
// that ends without either gets one too, so that the report accounts for it.
pub fn Ancestry.lines(self, country: Handle) -> List<Line> {
  claim every chain in @chains {
    every origin in origins(@person(chain[0]), country) { result.has(Line { chain, origin }) }
  }

  @chains.flat_map(chain => @lines_on(chain, country))
}

fn Ancestry.lines_on(self, chain: Chain, country: Handle) -> List<Line> {
  claim every origin in origins(@person(chain[0]), country) { result.has(Line { chain, origin }) }

  ancestor = @person(chain[0])
  if ancestor.parents.is_empty() and chain.all(id => origins(@person(id), country).is_empty()) {
    return [Line { chain, origin: :no_tie }]
  }

  origins(ancestor, country).map(origin => Line { chain, origin })
}

fn origins(person: Person, country: Handle) -> List<Origin> {
  claim if person.born_in == country { result.has(:birth) }
  claim every id, event in person.events {
    if event.kind == :naturalization and event.country == country {
      result.has(:naturalization(id))
    }
  }

  var found = List<Origin>()
  if person.born_in == country { found.push(:birth) }

  for id, event in person.events {
    if event.kind == :naturalization and event.country == country {
      found.push(:naturalization(id))
    }
  }

  found
}
