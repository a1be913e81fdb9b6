// Why the components show just the synonyms that are on cycles, and otherwise an order to resolve
// them in.
part of synonyms

spec fn are_sorted(synonyms: [Synonym]) -> Bool {
  every later in 0..synonyms.size {
    every earlier in 0..later { synonyms[earlier].name <= synonyms[later].name }
  }
}

proof fn repeats_are_adjacent(synonyms: [Synonym], at: Size) {
  require are_sorted(synonyms) and at < synonyms.size

  spec name = synonyms[at].name
  claim is_repeated(synonyms, name)
    == ((at > 0 and synonyms[at - 1].name == name)
      or (at + 1 < synonyms.size and synonyms[at + 1].name == name))
}

proof fn sorting_keeps_faults(declared: [Synonym], synonyms: [Synonym], limit: Size) {
  require is_permutation(synonyms, declared)
  claim every name: Text { is_repeated(synonyms, name) == is_repeated(declared, name) }
  claim every synonym in synonyms {
    synonym.is_sound(synonyms, limit) == synonym.is_sound(declared, limit)
  }
}

// Whether these are positions of synonyms that the term has, with one for each such name.
spec fn lists_uses(synonyms: [Synonym], term: Term, own: [Size]) -> Bool {
  (every used in own { used < synonyms.size and has_bare(term, synonyms[used].name) })
    and every synonym in synonyms {
      if has_bare(term, synonym.name) {
        any used in own { synonyms[used].name == synonym.name }
      }
    }
}

// Whether the synonyms are the declared ones, with their true uses and components.
spec fn is_use_graph(
  declared: [Synonym],
  limit: Size,
  synonyms: [Synonym],
  uses: [List<Size>],
  components: [u32],
) -> Bool {
  is_permutation(synonyms, declared)
    and uses.size == synonyms.size
    and are_components(uses, components)
    and every at, synonym in synonyms {
      if synonym.is_sound(declared, limit) {
        lists_uses(synonyms, synonym.meaning, uses[at])
      } else {
        uses[at].is_empty()
      }
    }
}

proof fn use_is_listed(
  declared: [Synonym],
  limit: Size,
  synonyms: [Synonym],
  uses: [List<Size>],
  components: [u32],
  from: Size,
  to: Size,
) {
  require is_use_graph(declared, limit, synonyms, uses, components)
    and from < synonyms.size
    and to < synonyms.size
  claim if synonyms[from].is_sound(declared, limit)
      and synonyms[to].is_sound(declared, limit)
      and has_bare(synonyms[from].meaning, synonyms[to].name) {
    uses[from].has(to)
  }

  prove every used in uses[from] {
    if synonyms[to].is_sound(declared, limit) and synonyms[used].name == synonyms[to].name {
      used == to
    }
  }
}

// No synonym on a cycle has a greater component than the first.
proof fn cycles_never_rise(
  declared: [Synonym],
  limit: Size,
  synonyms: [Synonym],
  uses: [List<Size>],
  components: [u32],
  cycle: [Synonym],
  end: Int,
  first: Size,
  last: Size,
) {
  require is_use_graph(declared, limit, synonyms, uses, components)
    and lead_around(declared, limit, cycle)
  require 0 <= end < cycle.size and first < synonyms.size and last < synonyms.size
  require synonyms[first] == cycle[0] and synonyms[last] == cycle[end]
  claim components[last] <= components[first]
  decreases end

  if end == 0 { return }

  if synonyms.find(cycle[end - 1]) is some(before) {
    cycles_never_rise(
      declared,
      limit,
      synonyms,
      uses,
      components,
      cycle,
      end - 1,
      first,
      Size(before),
    )
    use_is_listed(declared, limit, synonyms, uses, components, Size(before), last)
  }
}

proof fn trail_is_cycle(
  declared: [Synonym],
  limit: Size,
  synonyms: [Synonym],
  uses: [List<Size>],
  components: [u32],
  steps: [Size],
  used: Size,
  at: Size,
) {
  require is_use_graph(declared, limit, synonyms, uses, components) and at < synonyms.size
  require uses[at].has(used) and is_trail(uses, steps, used, at)
  claim synonyms[at].is_circular(declared, limit)

  prove every place in 0..steps.size {
    steps[place] < synonyms.size and not uses[steps[place]].is_empty()
  }

  cycle = Cycle { synonyms: steps.map(step => synonyms[step]) }
  prove lead_around(declared, limit, cycle.synonyms)
}

proof fn components_tell_cycles(
  declared: [Synonym],
  limit: Size,
  synonyms: [Synonym],
  uses: [List<Size>],
  components: [u32],
  at: Size,
) {
  require is_use_graph(declared, limit, synonyms, uses, components) and at < synonyms.size
  claim synonyms[at].is_circular(declared, limit) == needs_own_component(uses, components, at)

  prove every used in uses[at] {
    every trail: Trail {
      if is_trail(uses, trail.steps, used, at) { synonyms[at].is_circular(declared, limit) }
    }
  } by {
    trail_is_cycle(declared, limit, synonyms, uses, components, trail.steps, used, at)
  }

  prove every cycle: Cycle {
    if lead_around(declared, limit, cycle.synonyms)
        and cycle.synonyms[cycle.synonyms.size - 1] == synonyms[at] {
      needs_own_component(uses, components, at)
    }
  } by {
    prove synonyms.has(cycle.synonyms[0])
    if synonyms.find(cycle.synonyms[0]) is some(first) {
      cycles_never_rise(
        declared,
        limit,
        synonyms,
        uses,
        components,
        cycle.synonyms,
        cycle.synonyms.size - 1,
        Size(first),
        at,
      )
      use_is_listed(declared, limit, synonyms, uses, components, at, Size(first))
    }
  }
}

// Whether the names differ, and each synonym's component is greater than those in its meaning.
spec fn come_after_uses(synonyms: [Synonym], components: [u32]) -> Bool {
  components.size == synonyms.size and every a in 0..synonyms.size {
    every b in 0..synonyms.size {
      (a == b or synonyms[a].name != synonyms[b].name)
        and if has_bare(synonyms[a].meaning, synonyms[b].name) { components[b] < components[a] }
    }
  }
}

proof fn accepted_come_after_uses(
  declared: [Synonym],
  limit: Size,
  synonyms: [Synonym],
  uses: [List<Size>],
  components: [u32],
) {
  require is_use_graph(declared, limit, synonyms, uses, components)
  require every at, synonym in synonyms {
    synonym.is_sound(declared, limit) and not needs_own_component(uses, components, at)
  }

  claim come_after_uses(synonyms, components)
}

// Whether the meanings are for just the synonyms at these positions, and are written out.
spec fn are_written_out(synonyms: [Synonym], done: [Size], meanings: Meanings) -> Bool {
  (every at in done {
    at < synonyms.size
      and meanings.get(synonyms[at].name) == written_out(synonyms[at].meaning, meanings)
  })
    and every name, _ in meanings {
      any at in done { synonyms[at].name == name }
    }
}

proof fn meaning_has_no_synonym(
  synonyms: [Synonym],
  components: [u32],
  meanings: Meanings,
  at: Int,
) {
  require come_after_uses(synonyms, components) and 0 <= at < synonyms.size
  require every name, meaning in meanings {
    any synonym in synonyms {
      synonym.name == name and meaning == written_out(synonym.meaning, meanings)
    }
  }

  claim has_no_synonym(written_out(synonyms[at].meaning, meanings), meanings)
  decreases components[at]

  prove every used in 0..synonyms.size {
    if has_bare(synonyms[at].meaning, synonyms[used].name) {
      has_no_synonym(written_out(synonyms[used].meaning, meanings), meanings)
    }
  } by {
    meaning_has_no_synonym(synonyms, components, meanings, used)
  }

  no_synonym_is_left(synonyms[at].meaning, meanings)
}
