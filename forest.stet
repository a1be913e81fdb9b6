// Derives a list of goals in one search, and reports all that blocks any of them.
part proofs/forest

import graph
import ./components
import ./cycles { eager_cycles }
import ./derivation { Step, can_be_built, is_right, links_of, needs_of, print_trees, to_steps }
import ./faults {
  Fault, blocker_is_first, cycle_faults, faults_are_right, faults_for, first_faults, is_first_fault,
  miss_nothing, repeat_nothing, spread_up,
}
import ./knots { Knot, are_knots, finishes_knots, keeps_knots_together }
import ./limits { Limits, is_within }
import ./links { Link, back_references_lead_up, is_forest, knots_are_tied }
import ./nodes { Node, is_complete, is_solved }
import ./pruning { Pruned, keep_needed }
import ./replacing { as_asked }
import ./rulebook { Rulebook }
import ./rules { Rule }
import ./search { findings_are_true, survey, survey_is_complete }
import ./terms { Term, is_concrete }

pub type Forest {
  // What became of each goal that was asked for, in the same order.
  pub readonly outcomes: List<Outcome>,
  // The goals that are missing, tied or have a variable, as they were met, and then the cycles.
  pub readonly faults: List<Fault>,
  // One step for each different goal that was derived, or that such a goal leads to.
  pub readonly steps: List<Step>,
  // These two are as in a Derivation.
  pub readonly build_order: List<Size>,
  pub readonly knots: List<Knot>,
  // A link for each goal that was derived.
  roots: List<Link>,
}
  claim every root in @roots { root.step < @steps.size }
  claim every step in @steps {
    every link in step.needs { link.step < @steps.size }
  }

// A position in the forest's steps, or else in its faults.
pub type Outcome = derived(step: Size) | blocked(fault: Size)

internal spec fn Outcome.fault(self) -> Size? {
  if self is :blocked(fault) { fault } else { none }
}

pub Forest is Shown {
  fn text(self) -> Text {
    claim never panics except ["deep recursion"]

    print_trees(@steps, @roots)
  }
}

// A limit stopped the search. Its own fault is the last, after those in the goals met earlier.
pub type Stopped { pub readonly faults: List<Fault> }
  claim @faults.size > 0

pub Stopped is Shown {
  fn text(self) -> Text {
    claim never panics except ["deep recursion"]

    earlier = @faults.size - 1
    message = @faults[earlier].failure().text()
    if earlier == 0 { return message }
    "{message}; {earlier.with_noun("other fault", "other faults")} came before that"
  }
}

// Whether each goal that was derived has its own step, and the walk starts from just those steps.
pub spec fn Forest.answers(self, goals: [Term]) -> Bool {
  @outcomes.size == goals.size
    and (every at, outcome in @outcomes {
      if outcome is :derived(step) { step < @steps.size and @steps[step].goal == goals[at] }
    })
    and every root in @roots { @outcomes.has(:derived(root.step)) }
}

// Whether the links make a forest, whose back references tie every knot.
pub spec fn Forest.is_linked(self) -> Bool {
  links = links_of(@steps)
  is_forest(@roots, links) and back_references_lead_up(@roots, links) and knots_are_tied(links)
}

pub fn derive_all(book: Rulebook, goals: [Term], limits: Limits) -> Forest fails Stopped {
  // Below, the caller's goals have their synonyms replaced, as the rules have.
  spec asked = goals.map(goal => as_asked(goal, book.meanings, limits))

  claim if succeeds {
    result.answers(asked)
      and result.steps.size <= limits.max_goals
      and result.steps.all_distinct(step => step.goal)
      and every step in result.steps { is_right(book.rules, result.steps, step) }
  }

  // A goal that's too large, or that has a variable, is never derived.
  claim if succeeds {
    every step in result.steps { is_within(step.goal, limits) and is_concrete(step.goal) }
  }

  // Every step is in the tree of a goal that was derived, so none is there just for blocked ones.
  claim if succeeds { result.is_linked() }
  claim if succeeds { can_be_built(result.steps, result.build_order) }
  claim if succeeds {
    finishes_knots(needs_of(result.steps), result.build_order)
      and keeps_knots_together(needs_of(result.steps), result.build_order)
      and are_knots(needs_of(result.steps), result.build_order, result.knots)
  }

  claim if succeeds {
    every fault in result.faults {
      fault.is_true(book.rules, asked, limits) and fault.reason is not :over_limit(_)
    }
  }

  claim if succeeds {
    miss_nothing(book.rules, asked, result.faults) and repeat_nothing(book.rules, result.faults)
  }

  claim if succeeds {
    result.outcomes.size == asked.size and every at, outcome in result.outcomes {
      is_first_fault(book.rules, result.faults, asked[at], outcome.fault())
    }
  }

  // It only fails if a limit really was passed.
  claim if fails Stopped(stopped) {
    every at, fault in stopped.faults {
      fault.is_true(book.rules, asked, limits)
        and fault.reason is not :eager_cycle(_)
        and (fault.reason is :over_limit(_)) == (at == stopped.faults.size - 1)
    }
  }

  claim terminates

  // What's left is the same as for one goal.
  claim never panics except [
    components.library_is_wrong,
    graph.Graph.add,
    graph.Graph.end_node,
    graph.Graph.checked,
    graph.Graph.strongly_connected_components,
    graph.components_of,
    "deep recursion",
    "deep values",
  ]

  found = survey(book, goals, limits, :go_on)
  proof findings_are_true(book.rules, asked, limits, found)
  spec searched = found
  nodes = Frozen.of(found.nodes)
  if found.last_straw is some(last) {
    fail Stopped { faults: faults_for(nodes, found.findings + [last]) }
  }

  proof survey_is_complete(book.rules, asked, limits, searched)
  stuck = faults_for(nodes, found.findings)
  cyclic = cycle_faults(nodes, eager_cycles(nodes.value, :all))
  proof faults_are_right(book.rules, asked, limits, nodes.value, searched.findings, stuck, cyclic)
  faults = stuck + cyclic
  blockers = first_faults(nodes.value, faults)
  prove every root in searched.roots {
    is_first_fault(book.rules, faults, nodes[root].goal(), blockers[root])
  } by {
    blocker_is_first(book.rules, asked, nodes.value, faults, blockers, root)
  }

  unblocked = found.roots.filter(root => blockers[root] is none)
  needed = keep_needed(nodes.value, unblocked)
  prove every at in 0..needed.nodes.size { blockers[needed.originals[at]] is none } by {
    kept_is_unblocked(nodes.value, blockers, unblocked, needed, at)
  }

  proof kept_are_solved(book.rules, asked, limits, nodes.value, unblocked, needed)

  // Every goal on a cycle with no lazy rule was blocked, unless the library missed that cycle.
  :order(build_order, knots) = cycles.order(needed.nodes) else components.library_is_wrong()
  (roots, steps) = to_steps(needed.nodes, needed.roots)
  outcomes = found.roots.map(root => match blockers[root] {
    some(fault) => Outcome.blocked(fault)
    none =>
      Outcome.derived(needed.numbers[root] else panic("every root that isn't blocked is kept"))
  })

  Forest { outcomes, faults, steps, build_order, knots, roots }
}
