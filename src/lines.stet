// Finds every line along which a country's citizenship could have reached the applicant.
part proofs/lines, specs/lines

import ./family { People, Person, applicant }
import ./names { Handle }
import ./refusals { Refusal }

// These bound the size of a report. Cousins who marry can double the lines in each generation.
pub const max_generations = 12
pub const max_lines = 500

// An ancestor, then each child in turn, down to the applicant.
pub type Chain = List<Handle>

// How the first person of a line may have got the citizenship.
pub type Origin = birth | naturalization(event: Handle) | no_tie

pub data Line { chain: Chain, origin: Origin }

// Fails with a Refusal if there are too many lines or generations to screen.
pub fn check_limits(people: People) { _ = chains_in(people) }

// A family's people, with one chain for each way up from the applicant.
pub type Ancestry { pub readonly people: People, chains: List<Chain> }
  claim every chain: Chain { @chains.has(chain) == is_chain(chain, @people) }
  claim @chains.all_distinct(chain => chain)
  // Nobody is their own ancestor.
  claim every chain in @chains { chain.all_distinct(id => id) }

// The applicant and every parent must be among the people. This fails as `check_limits` does.
pub fn Ancestry.new(take people: People) -> Ancestry {
  claim if succeeds { identical(result.people, old people) }

  chains = chains_in(people)
  proof chains_are_exact(chains, people)
  Ancestry { people, chains }
}

pub fn Ancestry.person(self, id: Handle) -> read Person { person_in(@people, id) }

fn person_in(people: People, id: Handle) -> read Person {
  people.get(id) else panic("a checked family has the applicant, and every parent")
}

pub fn Ancestry.linked(self) -> Set<Handle> {
  claim every id: Handle { result.has(id) == is_linked(id, @people) }

  Set.of(@chains.map(chain => chain[0]))
}

// Nearer ancestors come first. It fails with a Refusal past `max_lines` or `max_generations`.
fn chains_in(people: People) -> List<Chain> {
  claim if succeeds {
    is_traced(result, people) and result.all_distinct(chain => chain)
  }

  var chains: List<Chain> = [[applicant]], done = 0, lines = 0
  while done < chains.size {
    invariant chains.size > 0 and chains[0] == [applicant]
    invariant every chain in chains[..done] { is_continued(chain, people, chains) }
    invariant every chain in chains[..done] { chain.size - 1 <= max_generations }
    invariant every chain in chains { is_chain(chain, people) }
    invariant every chain in chains { chain.size == 1 or chains[..done].has(chain[1..]) }
    invariant chains.all_distinct(chain => chain)

    chain = chains[done]
    ancestor = person_in(people, chain[0])
    lines += 1 + ancestor.events.count((_, event) => event.kind == :naturalization)
    if lines > max_lines { fail Refusal { flaw: :too_many_lines, field: "people" } }
    if chain.size - 1 > max_generations {
      fail Refusal { flaw: :too_many_generations, field: "people.{chain[0]}" }
    }

    chains += ancestor.parents.keys().map(parent => [parent] + chain)
    done += 1
  }

  chains
}

// There's a line for each birth and each naturalization in the country, on each chain. A branch
// that ends without either gets one too, so that the report accounts for it.
pub fn Ancestry.lines(self, country: Handle) -> List<Line> {
  // No line is left out, invented or repeated.
  claim every line: Line { result.has(line) == is_line(line, @people, country) }
  claim result.all_distinct(line => line)
  claim every line in result { line.chain.all_distinct(id => id) }

  var found = List<Line>()
  for at, chain in @chains {
    invariant every line: Line {
      found.has(line)
        == (@chains[..at].has(line.chain)
          and starts_with(line.origin, line.chain, @people, country))
    }

    found += @lines_on(chain, country)
  }

  found
}

fn Ancestry.lines_on(self, chain: Chain, country: Handle) -> List<Line> {
  claim every line: Line {
    result.has(line) == (line.chain == chain and starts_with(line.origin, chain, @people, country))
  }

  claim result.all_distinct(line => line)

  ancestor = @person(chain[0])
  if ancestor.parents.is_empty() and chain.all(id => origins(@person(id), country).is_empty()) {
    return [Line { chain, origin: :no_tie }]
  }

  origins(ancestor, country).map(origin => Line { chain, origin })
}

fn origins(person: Person, country: Handle) -> List<Origin> {
  claim every origin: Origin { result.has(origin) == is_tie(origin, person, country) }
  claim result.all_distinct(origin => origin)
  claim result.is_empty() == not has_tie(person, country)

  var found = List<Origin>()
  if person.born_in == country { found.push(:birth) }

  for id, event in person.events {
    if event.kind == :naturalization and event.country == country {
      found.push(:naturalization(id))
    }
  }

  found
}
