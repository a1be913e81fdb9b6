// The graph that a search makes, with a node for each goal, numbered in the order they were met.
part proofs/nodes

import ./choice { is_chosen }
import ./failure { Hop, HopFields }
import ./failure_spec { GoalList, all_follow_from, is_stuck, leads_to, needs_more_than }
import ./matching {
  Bindings, bindings_agree, filling_is_concrete, fits, fits_exactly, parts_are_concrete,
  same_filling,
}
import ./rules { Rule }
import ./terms { Term, is_concrete }

// `needs` has the number of the node for each of the rule's needs, and `parent` is the node that
// first needed this one. The goals that were asked for come first, and have no parent.
pub data Node { status: Status, needs: List<Size>, parent: Size? }
  where status is :solved(_, _) or needs.is_empty()

pub type Status =
  // The goal with its best rule, and what that rule's variables stand for.
  | solved(Hop, Bindings)
  // The goal is missing, tied or has a variable.
  | at_fault(Term)

pub fn Node.goal(self) -> Term {
  match @status {
    :solved(hop, _) => hop.goal
    :at_fault(goal) => goal
  }
}

pub spec fn Node.is_at_fault(self) -> Bool { @status is :at_fault(_) }

pub spec fn Node.rule(self) -> Rule? {
  if @status is :solved(hop, _) { hop.rule } else { none }
}

pub fn Node.is_lazy(self) -> Bool { @status is :solved(hop, _) and hop.rule.is_lazy }

pub fn Node.hop(self) -> Hop {
  proved require not @is_at_fault()

  :solved(hop, _) = @status else panic("a goal at fault needs nothing")
  hop
}

// Whether the node has the best rule for its goal, and links to exactly what that rule needs.
pub spec fn is_solved(rules: [Rule], goals: [Term], node: Node) -> Bool {
  node.status is :solved(HopFields { goal, rule }, bindings)
    and is_concrete(goal)
    and is_chosen(rules, rule, goal)
    and fits_exactly(rule.head, bindings, goal)
    and node.needs.size == rule.needs.size
    and every at, need in node.needs {
      need < goals.size and fits(rule.needs[at], bindings, goals[need])
    }
}

pub spec fn is_closed(nodes: [Node]) -> Bool {
  every node in nodes {
    every need in node.needs { need < nodes.size }
  }
}

// Whether each node that has a parent is needed by it, and comes after it.
pub spec fn has_parents(nodes: [Node]) -> Bool {
  every at, node in nodes {
    if node.parent is some(parent) { parent < at and nodes[parent].needs.has(at) }
  }
}

pub spec fn place_of(parent: Size?) -> Int {
  if parent is some(number) { number } else { -1 }
}

// The graph whose cycles are those with no lazy rule.
pub spec fn eager_needs(nodes: [Node]) -> [List<Size>] {
  nodes.map(node => if node.is_lazy() { List<Size>() } else { node.needs })
}
