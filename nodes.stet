// The graph that a search makes, with a node for each goal, numbered in the order they were met.
part proofs/nodes

import ./choice { is_chosen }
import ./failure { Hop, HopFields }
import ./failure_spec { GoalList, all_follow_from, is_stuck, leads_to, needs_more_than }
import ./matching {
  Bindings, bindings_agree, filling_is_concrete, fits, fits_exactly, parts_are_concrete,
  same_filling,
}
import ./rules { Rule }
import ./terms { Term, is_concrete }

// A goal with the hop by its rule, or with none if the goal is at fault. `needs` has the number of
// the node for each of the rule's needs, and `parent` is the node that first needed this one. The
// goals that were asked for come first, and have no parent.
pub data Node { goal: Term, hop: Hop?, bindings: Bindings, needs: List<Size>, parent: Size? }
  where hop is not none or needs.is_empty()

pub spec fn Node.rule(self) -> Rule? { @hop?.rule }

pub fn Node.is_lazy(self) -> Bool { @hop is some(hop) and hop.rule.is_lazy }

pub fn Node.hop_down(self) -> Hop {
  proved require @hop is not none

  @hop else panic("a goal at fault needs nothing")
}

// Whether the node has the best rule for its goal, and links to exactly what that rule needs.
pub spec fn is_solved(rules: [Rule], goals: [Term], node: Node) -> Bool {
  node.hop is some(HopFields { goal, rule })
    and goal == node.goal
    and is_concrete(node.goal)
    and is_chosen(rules, rule, node.goal)
    and fits_exactly(rule.head, node.bindings, node.goal)
    and node.needs.size == rule.needs.size
    and every at, need in node.needs {
      need < goals.size and fits(rule.needs[at], node.bindings, goals[need])
    }
}

pub spec fn is_closed(nodes: [Node]) -> Bool {
  every node in nodes {
    every need in node.needs { need < nodes.size }
  }
}

// Whether each node that has a parent is needed by it, and comes after it.
pub spec fn has_parents(nodes: [Node]) -> Bool {
  every at, node in nodes {
    if node.parent is some(parent) { parent < at and nodes[parent].needs.has(at) }
  }
}

pub spec fn place_of(parent: Size?) -> Int {
  if parent is some(number) { number } else { -1 }
}

// The graph whose cycles are those with no lazy rule.
pub spec fn eager_needs(nodes: [Node]) -> [List<Size>] {
  nodes.map(node => if node.is_lazy() { List<Size>() } else { node.needs })
}
