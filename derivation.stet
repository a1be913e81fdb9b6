// The tree of rules that derives a goal.
part proofs/derivation

import graph
import ./chains {
  chain_down, chain_stays_inside, chain_through, loop_is_cycle, only_reach,
  shorter_chains_end_earlier,
}
import ./choice { is_chosen }
import ./components
import ./cycles
import ./failure { Failure, Hop, HopFields }
import ./failure_spec {
  is_at_fault, is_chain, is_eager_loop, is_nearest_fault, is_nearest_loop, is_true,
}
import ./faults { Fault, cycle_fault_is_true, cycle_faults }
import ./knots { Knot, are_knots, finishes_knots, keeps_knots_together }
import ./limits { Limits, is_within }
import ./links { Link, back_references_lead_up, grow_from, is_forest, knots_are_tied, link_needs }
import ./matching { Bindings, fits, fits_exactly }
import ./nearest_cycle { is_nearest_cycle }
import ./nodes {
  Node, complete_nodes_are_linked, eager_needs, has_parents, have_all_goals, is_complete, is_solved,
}
import ./replacing { as_asked }
import ./rulebook { Rulebook }
import ./rules { Rule }
import ./search { finding_is_true, first_finding_is_nearest, survey, survey_is_complete }
import ./terms { Term, is_concrete }

pub type Derivation {
  // One step for each different goal. The first is for the original goal, and is the tree's root.
  pub readonly steps: List<Step>,
  // The position of every step, each after all that it leads to outside its own knot. A knot's
  // steps stand together, and among them only a lazy rule's can come before one of its needs.
  pub readonly build_order: List<Size>,
  // The build order, cut into its knots.
  pub readonly knots: List<Knot>,
}
  claim @steps.size > 0
  claim every step in @steps {
    every link in step.needs { link.step < @steps.size }
  }

// One use of a rule. `bindings` says what the rule's variables stand for here, and `needs` has a
// link for each of the rule's needs, in the rule's order.
pub data Step { goal: Term, rule: Rule, bindings: Bindings, needs: List<Link> }

// Below this level a line gives its level as a number, or a long chain would be nearly all spaces.
const deepest_indent = 40

// The link that a derivation's walk starts with.
const root_link = Link { step: 0, kind: :child }

pub Derivation is Shown {
  fn text(self) -> Text {
    claim never panics except ["deep recursion"]

    print_trees(@steps, [root_link])
  }
}

// Prints a line for each root, and for each link of the steps below it.
pub fn print_trees(steps: [Step], roots: [Link]) -> Text {
  proved require every root in roots { root.step < steps.size }
  proved require every step in steps {
    every link in step.needs { link.step < steps.size }
  }

  var lines = List<Text>(), waiting = List<(Link, Size)>()
  for root in reverse roots { waiting.push((root, 0)) }
  while waiting.pop() is some((link, level)) {
    invariant every entry in waiting { entry.0.step < steps.size and entry.1 <= lines.size }

    step = steps[link.step]
    note = match link.kind {
      :child => "by {step.rule.name}"
      :shared => "(shared)"
      :back => "(back reference)"
    }

    lines.push("{indent(level)}{step.goal} {note}")
    if link.kind is :child {
      for need in reverse step.needs { waiting.push((need, level + 1)) }
    }
  }

  lines.join("\n")
}

fn indent(level: Size) -> Text {
  if level <= deepest_indent {
    "  ".repeat(level)
  } else {
    "{"  ".repeat(deepest_indent)}[{level}] "
  }
}

// Whether the step has the best rule for its goal, and links to exactly what that rule needs.
pub spec fn is_right(rules: [Rule], steps: [Step], step: Step) -> Bool {
  is_chosen(rules, step.rule, step.goal)
    and fits_exactly(step.rule.head, step.bindings, step.goal)
    and step.needs.size == step.rule.needs.size
    and every at, link in step.needs {
      link.step < steps.size and fits(step.rule.needs[at], step.bindings, steps[link.step].goal)
    }
}

pub spec fn links_of(steps: [Step]) -> [List<Link>] { steps.map(step => step.needs) }

pub spec fn needs_of(steps: [Step]) -> [List<Size>] {
  steps.map(step => step.needs.map(link => link.step))
}

pub spec fn Step.links_to(self, number: Int) -> Bool {
  any link in @needs { link.step == number }
}

// Whether the order has every step once, and puts each that isn't lazy after all that it needs.
pub spec fn can_be_built(steps: [Step], order: [Size]) -> Bool {
  order.size == steps.size
    and (every number in 0..steps.size { order.has(number) })
    and every at, number in order {
      number < steps.size and every link in steps[number].needs {
        steps[number].rule.is_lazy or order[..at].has(link.step)
      }
    }
}

pub fn derive(book: Rulebook, goal: Term, limits: Limits) -> Derivation fails Failure {
  // Below, the caller's goal has its synonyms replaced, as the rules have.
  spec asked = as_asked(goal, book.meanings, limits)

  claim if succeeds {
    1 <= result.steps.size <= limits.max_goals
      and result.steps[0].goal == asked
      and result.steps.all_distinct(step => step.goal)
      and every step in result.steps { is_right(book.rules, result.steps, step) }
  }

  // No step is there without being needed.
  claim if succeeds {
    every at in 1..result.steps.size {
      any earlier in 0..at { result.steps[earlier].links_to(at) }
    }
  }

  // A goal that's too large, or that has a variable, is never derived.
  claim if succeeds {
    every step in result.steps { is_within(step.goal, limits) and is_concrete(step.goal) }
  }

  claim if succeeds { is_forest([root_link], links_of(result.steps)) }
  claim if succeeds { back_references_lead_up([root_link], links_of(result.steps)) }
  claim if succeeds { knots_are_tied(links_of(result.steps)) }
  claim if succeeds { can_be_built(result.steps, result.build_order) }
  claim if succeeds { finishes_knots(needs_of(result.steps), result.build_order) }
  claim if succeeds {
    keeps_knots_together(needs_of(result.steps), result.build_order)
  }

  claim if succeeds {
    are_knots(needs_of(result.steps), result.build_order, result.knots)
  }

  claim if fails Failure(found) { is_true(book.rules, [asked], limits, found) }
  claim if fails Failure(found) {
    if found.reason is :eager_cycle(start) {
      is_nearest_loop(book.rules, asked, limits, found, start)
    } else {
      is_nearest_fault(book.rules, asked, limits, found)
    }
  }

  claim terminates

  // What's left is the graph library, which has room for 2^30 goals or links and doesn't prove its
  // components, and the stack, which test/large.stet tries with the deepest terms.
  claim never panics except [
    components.library_is_wrong,
    graph.Graph.add,
    graph.Graph.end_node,
    graph.Graph.checked,
    graph.Graph.strongly_connected_components,
    graph.components_of,
    "deep recursion",
    "deep values",
  ]

  nodes = explore(book, goal, limits)
  proof complete_nodes_are_linked(book.rules, [asked], nodes)
  match cycles.order(nodes) {
    :order(build_order, knots) => Derivation { steps: to_steps(nodes, [0]).1, build_order, knots }
    :eager_cycle(cycle) => {
      spec searched = nodes
      spec nearest = cycle
      fault = cycle_faults(Frozen.of(nodes), [cycle])[0]
      proof nearest_cycle_is_reported(book.rules, asked, limits, searched, nearest, fault)
      fail fault.failure()
    }
  }
}

// Searches from one goal, and fails at the first fault.
fn explore(book: Rulebook, given: Term, limits: Limits) -> List<Node> fails Failure {
  spec asked = as_asked(given, book.meanings, limits)

  claim if succeeds {
    1 <= result.size <= limits.max_goals
      and result[0].goal() == asked
      and result.all_distinct(node => node.goal())
      and has_parents(result)
      and every node in result {
        is_solved(book.rules, result.map(other => other.goal()), node)
      }
  }

  claim if succeeds {
    every node in result { is_within(node.goal(), limits) }
  }

  claim if succeeds { is_complete(book.rules, [asked], result) }
  claim if fails Failure(found) { is_true(book.rules, [asked], limits, found) }
  claim if fails Failure(found) {
    found.reason is not :eager_cycle(_) and is_nearest_fault(book.rules, asked, limits, found)
  }

  claim never panics except ["deep recursion", "deep values"]

  var found = survey(book, [given], limits, :stop)
  spec searched = found
  if found.take_first_finding() is some(first) {
    proof finding_is_true(book.rules, [asked], limits, searched, first)
    proof first_finding_is_nearest(book.rules, [asked], limits, searched, first)
    chain = chain_down(found.nodes, first.parent)
    fail Failure { chain, goal: first.goal, reason: first.reason }
  }

  proof survey_is_complete(book.rules, [asked], limits, searched)
  found.nodes
}

// Returns a link for each root, and a step for each node.
pub fn to_steps(take nodes: List<Node>, starts: [Size]) -> (List<Link>, List<Step>) {
  proved require grow_from(nodes, starts) and every node in nodes { not node.is_at_fault() }
  claim result.0.map(root => root.step) == starts and result.1.size == old nodes.size
  claim every number, node in old nodes {
    node.status is :solved(hop, bindings)
      and result.1[number].goal == hop.goal
      and result.1[number].rule == hop.rule
      and identical(result.1[number].bindings, bindings)
      and result.1[number].needs.size == node.needs.size
      and every at, need in node.needs { result.1[number].needs[at].step == need }
  }

  claim is_forest(result.0, links_of(result.1))
  claim back_references_lead_up(result.0, links_of(result.1))
  claim knots_are_tied(links_of(result.1))
  claim needs_of(result.1) == (old nodes).map(node => node.needs)

  (roots, needs) = link_needs(nodes, starts)
  var steps = List<Step>()
  for number, node in take nodes {
    :solved(hop, bindings) = take node.status else panic("a goal at fault has no step")
    HopFields { goal, rule } = hop.into_owned()
    steps.push(Step { goal, rule, bindings, needs: needs[number] })
  }

  (roots, steps)
}
