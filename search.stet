// Works downward from a goal, and finds every goal that it leads to and the rule for each.
//
// The search is breadth first, so the fault that's reported is one nearest to the original goal,
// by a shortest chain. Cycles aren't judged here: a goal that's been seen is simply linked to.
part proofs/search

import ./choice { choose, is_best, is_chosen }
import ./failure {
  Failure, Hop, Reason, is_at_fault, is_chain, is_nearest_fault, is_true, leads_to,
}
import ./limits { Limits, is_within, passed_by }
import ./matching {
  Bindings, binds_all, bindings_agree, same_filling, fill_in, fits, fits_exactly, fitting_binds_all,
}
import ./rules { Rule, Rulebook }
import ./terms { Term, has_variable, variables }

// A goal with its rule. `needs` has the number of the node for each of the rule's needs, and
// `parent` is the node that first needed this one. The original goal is node 0, and its own parent.
pub data Node { goal: Term, rule: Rule, bindings: Bindings, needs: List<Size>, parent: Size }

pub fn Node.hop(self) -> Hop { Hop { goal: @goal, rule: @rule } }

// Whether the node has the best rule for its goal, and links to exactly what that rule needs.
pub spec fn is_solved(rules: [Rule], goals: [Term], node: Node) -> Bool {
  is_chosen(rules, node.rule, node.goal)
    and fits_exactly(node.rule.head, node.bindings, node.goal)
    and node.needs.size == node.rule.needs.size
    and every at, need in node.needs {
      need < goals.size and fits(node.rule.needs[at], node.bindings, goals[need])
    }
}

pub spec fn is_closed(nodes: [Node]) -> Bool {
  every node in nodes {
    every need in node.needs { need < nodes.size }
  }
}

// Whether each node but the first is needed by its parent, which comes before it.
pub spec fn has_parents(nodes: [Node]) -> Bool {
  every at in 1..nodes.size {
    nodes[at].parent < at and nodes[nodes[at].parent].needs.has(at)
  }
}

// Whether each goal's parent is the first node that needs it, and goals are in their parents'
// order.
pub spec fn is_breadth_first(nodes: [Node], parents: [Size]) -> Bool {
  (every later in 0..parents.size {
    every earlier in 0..later { parents[earlier] <= parents[later] }
  })
    and every at, node in nodes {
      every need in node.needs { need < parents.size and parents[need] <= at }
    }
}

// Every goal that has been seen, numbered in the order that they were.
type Goals { terms: List<Term> = [], parents: List<Size> = [], numbers: Map<Term, Size> = Map() }
  claim @parents.size == @terms.size
  claim every at, goal in @terms { @numbers.get(goal) == at }
  claim every goal, at in @numbers { at < @terms.size and @terms[at] == goal }

// Returns the goal's number, and adds it if it's new.
fn Goals.number(edit self, goal: Term, parent: Size) -> Size {
  claim result < @terms.size and @terms[result] == goal
  claim if result < old @terms.size {
    @terms == old @terms and @parents == old @parents
  } else {
    @terms == old @terms + [goal] and @parents == old @parents + [parent]
  }

  if @numbers.get(goal) is some(known) { return known }
  @numbers[goal] = @terms.size
  @terms.push(goal)
  @parents.push(parent)
  @terms.size - 1
}

// Fills in each of a rule's needs, and returns their numbers.
fn Goals.number_needs(edit self, rule: Rule, bindings: Bindings, parent: Size) -> List<Size> {
  proved require every need in rule.needs { binds_all(bindings, need) }
  claim result.size == rule.needs.size
  claim every at, need in result {
    need < @terms.size and fits(rule.needs[at], bindings, @terms[need])
  }

  claim (old @terms).is_prefix_of(@terms) and (old @parents).is_prefix_of(@parents)
  claim every new in (old @terms.size)..@terms.size { @parents[new] == parent and result.has(new) }

  var needs = List<Size>()
  for need in rule.needs { needs.push(@number(fill_in(need, bindings), parent)) }
  needs
}

pub fn explore(book: Rulebook, asked: Term, limits: Limits) -> List<Node> fails Failure {
  claim if succeeds {
    1 <= result.size <= limits.max_goals
      and result[0].goal == asked
      and result.all_distinct(node => node.goal)
      and has_parents(result)
      and every node in result { is_solved(book.rules, result.map(other => other.goal), node) }
  }

  claim if succeeds {
    every node in result { is_within(node.goal, limits) }
  }

  claim if succeeds {
    every name: Text { not has_variable(asked, name) }
  }

  claim if succeeds { is_breadth_first(result, result.map(node => node.parent)) }
  claim if fails Failure(found) { is_true(book.rules, asked, limits, found) }
  claim if fails Failure(found) {
    found.reason is not :eager_cycle(_) and is_nearest_fault(book.rules, asked, limits, found)
  }

  // The limits bound the work too: once a goal has passed one, no more rules are applied.
  claim before Goals.number_needs(seen, _, _, _) {
    seen.terms.size <= limits.max_goals and every goal in seen.terms { is_within(goal, limits) }
  }

  claim never panics except ["deep recursion", "deep values"]

  // This comes before the goal is hashed, which walks all of it.
  if passed_by(asked, limits) is some(limit) {
    fail Failure { chain: [], goal: asked, reason: :over_limit(limit) }
  }

  // A rule's needs only use its head's variables, so no later goal can have one either.
  if variables(asked).keys().first() is some(name) {
    fail Failure { chain: [], goal: asked, reason: :variable_in_goal(name) }
  }

  var goals = Goals {}, picks = List<Pick>(), nodes = List<Node>()
  _ = goals.number(asked, 0)
  while nodes.size < goals.terms.size {
    invariant is_under_way(book.rules, asked, goals, nodes)
    invariant goals.parents[0] == 0 and is_breadth_first(nodes, goals.parents)
    invariant nodes.size <= picks.size and are_picked(book.rules, limits, goals.terms, picks)
    decreases limits.max_goals - nodes.size

    // Each new goal is judged now, and not when its turn comes to be expanded. Otherwise the goals
    // ahead of it could pass a limit first, or fill memory with more that are too large.
    for new in picks.size..goals.terms.size {
      invariant picks.size == new and are_picked(book.rules, limits, goals.terms, picks)

      picks.push(pick_rule(book, limits, goals, nodes, new))
    }

    at = nodes.size
    goal = goals.terms[at]
    rule = book.rules[picks[at].position]
    bindings = picks[at].bindings
    proof fitting_binds_all(rule.head, bindings, goal)
    needs = goals.number_needs(rule, bindings, at)
    nodes.push(Node { goal, rule, bindings, needs, parent: goals.parents[at] })
  }

  nodes
}

// The best rule for a goal, by its position in the rulebook, and what its variables stand for.
data Pick { position: Size, bindings: Bindings }

spec fn is_picked(rules: [Rule], limits: Limits, goal: Term, pick: Pick) -> Bool {
  is_within(goal, limits)
    and is_best(rules, pick.position, goal)
    and fits_exactly(rules[pick.position].head, pick.bindings, goal)
}

// Whether the picks are for the first of the goals, and those are within the limits.
spec fn are_picked(rules: [Rule], limits: Limits, goals: [Term], picks: [Pick]) -> Bool {
  picks.size <= min(goals.size, limits.max_goals)
    and every at, pick in picks { is_picked(rules, limits, goals[at], pick) }
}

// Returns the rule for the goal with this number, or fails if that goal is at fault.
fn pick_rule(book: Rulebook, limits: Limits, goals: Goals, nodes: [Node], at: Size) -> Pick
    fails Failure {
  proved require at < goals.terms.size and is_under_way(book.rules, goals.terms[0], goals, nodes)
  proved require is_breadth_first(nodes, goals.parents)
  proved require every earlier in goals.terms[..at] { not is_at_fault(book.rules, limits, earlier) }
  claim if succeeds {
    at < limits.max_goals and is_picked(book.rules, limits, goals.terms[at], result)
  }

  claim if fails Failure(found) {
    found.reason is not :eager_cycle(_)
      and is_true(book.rules, goals.terms[0], limits, found)
      and is_nearest_fault(book.rules, goals.terms[0], limits, found)
  }

  if at >= limits.max_goals {
    fail failure_at(book, goals, nodes, at, :over_limit(:goals(limits.max_goals)))
  }

  goal = goals.terms[at]
  if passed_by(goal, limits) is some(limit) {
    fail failure_at(book, goals, nodes, at, :over_limit(limit))
  }

  match choose(book, goal) {
    :chosen(position, bindings) => Pick { position, bindings }
    :missing => fail failure_at(book, goals, nodes, at, :missing_rule)
    :ambiguous(names) => fail failure_at(book, goals, nodes, at, :ambiguous(names))
  }
}

// The nodes are the first of the goals, and each goal but the first was needed by one of them.
spec fn is_under_way(rules: [Rule], asked: Term, goals: Goals, nodes: [Node]) -> Bool {
  1 <= goals.terms.size
    and nodes.size <= goals.terms.size
    and goals.terms[0] == asked
    and (every at, node in nodes {
      node.goal == goals.terms[at] and node.parent == goals.parents[at]
    })
    and (every node in nodes { is_solved(rules, goals.terms, node) })
    and every at in 1..goals.terms.size {
      goals.parents[at] < min(at, nodes.size) and nodes[goals.parents[at]].needs.has(at)
    }
}

fn failure_at(
  book: Rulebook,
  goals: Goals,
  nodes: [Node],
  at: Size,
  take reason: Reason,
) -> Failure {
  proved require at < goals.terms.size and is_under_way(book.rules, goals.terms[0], goals, nodes)
  proved require is_breadth_first(nodes, goals.parents)
  claim result.goal == goals.terms[at] and result.reason == old reason
  claim is_chain(book.rules, goals.terms[0], result.chain, result.goal)
  claim only_reach(book.rules, goals.terms[0], result.chain.size, goals.terms[..at])

  path = if at == 0 { List<Size>() } else { path_to(nodes, goals.parents[at]) }
  proof walk_is_chain(book.rules, goals.terms, nodes, path, at)
  proof shorter_chains_end_earlier(book.rules, goals.terms, goals.parents, nodes, path + [at])
  Failure { chain: path.map(number => nodes[number].hop()), goal: goals.terms[at], reason }
}

// Whether the path starts at the first node, and each node on it needs the next, and then `last`.
pub spec fn is_walk(nodes: [Node], path: [Size], last: Size) -> Bool {
  if path.size == 0 { return last == 0 }

  path[0] == 0
    and (every number in path { number < nodes.size })
    and (every at in 1..path.size { nodes[path[at - 1]].needs.has(path[at]) })
    and nodes[path[path.size - 1]].needs.has(last)
}

pub proof fn walk_is_chain(rules: [Rule], goals: [Term], nodes: [Node], path: [Size], last: Size) {
  require nodes.size <= goals.size and last < goals.size and is_walk(nodes, path, last)
  require every at, node in nodes { node.goal == goals[at] and is_solved(rules, goals, node) }
  claim is_chain(rules, goals[0], path.map(number => nodes[number].hop()), goals[last])

  prove every node in nodes {
    every need in node.needs { leads_to(rules, node.hop(), goals[need]) }
  }
}

// Returns a shortest path from the first node to this one, with both of its ends.
pub fn path_to(nodes: [Node], last: Size) -> List<Size> {
  proved require last < nodes.size and has_parents(nodes)
  claim result.size > 0 and result[0] == 0 and result[result.size - 1] == last
  claim every number in result { number <= last }
  claim every at in 1..result.size {
    result[at - 1] < result[at] and nodes[result[at]].parent == result[at - 1]
  }

  claim every at in 1..result.size { nodes[result[at - 1]].needs.has(result[at]) }

  var path: List<Size> = [last], number = last
  while number > 0 {
    invariant path.size > 0 and path[0] == last and path[path.size - 1] == number
    invariant every earlier in path { earlier <= last }

    // The path is built upward, so each node on it is needed by the one after it.
    invariant every at in 1..path.size { nodes[path[at]].needs.has(path[at - 1]) }
    invariant every at in 1..path.size {
      path[at] < path[at - 1] and nodes[path[at - 1]].parent == path[at]
    }

    decreases number

    number = nodes[number].parent
    path.push(number)
  }

  path.reversed()
}
