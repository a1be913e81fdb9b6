// Derives a list of goals in one search, and reports all that blocks any of them.
part proofs/forest

import graph
import ./cycles
import ./derivation { Step, print_trees, to_steps }
import ./faults { Fault, cycle_faults, faults_for, first_faults, spread_up }
import ./knots { Knot }
import ./limits { Limits }
import ./links { Link }
import ./pruning { Pruned, keep_needed }
import ./rules { Rulebook }
import ./search { Node, complete_nodes_are_linked, findings_are_true, survey, survey_is_complete }
import ./terms { Term }

pub type Forest {
  // What became of each goal that was asked for, in the same order.
  pub readonly outcomes: List<Outcome>,
  // The goals that are missing, tied or have a variable, as they were met, and then the cycles.
  pub readonly faults: List<Fault>,
  // One step for each different goal that was derived, or that such a goal leads to.
  pub readonly steps: List<Step>,
  // These two are as in a Derivation.
  pub readonly build_order: List<Size>,
  pub readonly knots: List<Knot>,
  // A link for each goal that was derived.
  roots: List<Link>,
}
  claim every root in @roots { root.step < @steps.size }
  claim every step in @steps {
    every link in step.needs { link.step < @steps.size }
  }

// A position in the forest's steps, or else in its faults.
pub type Outcome = derived(step: Size) | blocked(fault: Size)

pub Forest is Shown {
  fn text(self) -> Text {
    claim never panics except ["deep recursion"]

    print_trees(@steps, @roots)
  }
}

// A limit stopped the search. Its own fault is the last, after those in the goals met earlier.
pub type Stopped { pub readonly faults: List<Fault> }
  claim @faults.size > 0

pub Stopped is Shown {
  fn text(self) -> Text {
    claim never panics except ["deep recursion"]

    earlier = @faults.size - 1
    message = @faults[earlier].failure().text()
    if earlier == 0 { return message }
    "{message}; {earlier.with_noun("other fault", "other faults")} came before that"
  }
}

pub fn derive_all(book: Rulebook, goals: [Term], limits: Limits) -> Forest fails Stopped {
  claim terminates

  // What's left is the same as for one goal.
  claim never panics except [
    cycles.library_is_wrong,
    graph.Graph.add,
    graph.Graph.end_node,
    graph.Graph.checked,
    graph.Graph.strongly_connected_components,
    graph.components_of,
    "deep recursion",
    "deep values",
  ]

  found = survey(book, goals, limits, :go_on)
  proof findings_are_true(book.rules, goals, limits, found)
  spec searched = found
  nodes = Frozen.of(found.nodes)
  if found.last_straw is some(last) {
    fail Stopped { faults: faults_for(nodes, found.findings + [last]) }
  }

  proof survey_is_complete(book.rules, goals, limits, searched)
  proof complete_nodes_are_linked(book.rules, goals, nodes.value)
  faults = faults_for(nodes, found.findings) + cycle_faults(nodes)
  blockers = first_faults(nodes.value, faults)
  unblocked = found.roots.filter(root => blockers[root] is none)
  needed = keep_needed(nodes.value, unblocked)
  prove every at in 0..needed.nodes.size { blockers[needed.originals[at]] is none } by {
    kept_is_unblocked(nodes.value, blockers, unblocked, needed, at)
  }

  // Every goal on a cycle with no lazy rule was blocked, unless the library missed that cycle.
  :order(build_order, knots) = cycles.order(needed.nodes) else cycles.library_is_wrong()
  (roots, steps) = to_steps(needed.nodes, needed.roots)
  outcomes = found.roots.map(root => match blockers[root] {
    some(fault) => Outcome.blocked(fault)
    none =>
      Outcome.derived(needed.numbers[root] else panic("every root that isn't blocked is kept"))
  })

  Forest { outcomes, faults, steps, build_order, knots, roots }
}
