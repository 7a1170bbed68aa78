// Why a search that goes up from the applicant finds every chain, and why none has a cycle.
part of lines

// What's true of the chains once the search has ended.
spec fn is_traced(chains: [Chain], people: People) -> Bool {
  chains.has([applicant]) and every chain in chains {
    is_chain(chain, people)
      and is_continued(chain, people, chains)
      and chain.size - 1 <= max_generations
  }
}

spec fn is_continued(chain: Chain, people: People, chains: [Chain]) -> Bool {
  chain.first() is some(id)
    and people.get(id) is some(ancestor)
    and every parent, _ in ancestor.parents {
      any longer in chains { longer == [parent] + chain }
    }
}

proof fn chains_are_exact(chains: [Chain], people: People) {
  require is_traced(chains, people)
  claim every chain: Chain { chains.has(chain) == is_chain(chain, people) }
  claim every chain in chains { chain.all_distinct(id => id) }

  prove every chain: Chain {
    if is_chain(chain, people) { chains.has(chain) }
  } by {
    chain_is_found(chains, people, chain)
  }

  prove every chain in chains {
    every second in 0..chain.size {
      every first in 0..second { chain[first] != chain[second] }
    }
  } by {
    nobody_comes_twice(chains, people, chain, first, second)
  }
}

proof fn chain_is_found(chains: [Chain], people: People, chain: [Handle]) {
  require is_traced(chains, people), is_chain(chain, people)
  claim any found in chains { found == chain }
  decreases chain.size

  if chain.size == 1 { return }
  chain_is_found(chains, people, chain[1..])
  prove is_parent(chain[0], chain[1], people)
}

// Going round a cycle again and again would make a chain longer than any that was found.
proof fn nobody_comes_twice(
  chains: [Chain],
  people: People,
  chain: [Handle],
  first: Int,
  second: Int,
) {
  require is_traced(chains, people), is_chain(chain, people), 0 <= first < second < chain.size
  claim chain[first] != chain[second]
  decreases max(max_generations + 2 - chain.size, 0)

  if chain[first] != chain[second] { return }
  chain_is_found(chains, people, chain)
  longer = chain[..second] + chain[first..]
  nobody_comes_twice(chains, people, longer, first, second)
}
