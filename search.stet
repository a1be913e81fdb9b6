// Works downward from a goal, and finds every goal that it leads to and the rule for each.
//
// The search is breadth first, so the fault that's reported is one nearest to the original goal,
// by a shortest chain. Cycles aren't judged here: a goal that's been seen is simply linked to.
import ./choice { choose, is_chosen }
import ./failure { Failure, Hop, Reason, calls_for, is_chain, is_true, leads_to }
import ./limits { Limits, passed_by }
import ./matching { Bindings, fill_in, fits }
import ./rules { Rule, Rulebook }
import ./terms { Term }

// A goal with its rule. `needs` has the number of the node for each of the rule's needs, and
// `parent` is the node that first needed this one. The original goal is node 0, and its own parent.
pub data Node { goal: Term, rule: Rule, bindings: Bindings, needs: List<Size>, parent: Size }

// Every goal that has been seen, numbered in the order that they were.
type Goals { terms: List<Term>, parents: List<Size>, numbers: Map<Term, Size> }

// Returns the goal's number, and adds it if it's new.
fn Goals.number(edit self, take goal: Term, parent: Size) -> Size {
  if @numbers.get(goal) is some(known) { return known }
  @numbers[goal] = @terms.size
  @terms.push(goal)
  @parents.push(parent)
  @terms.size - 1
}

pub fn explore(book: Rulebook, asked: Term, limits: Limits) -> List<Node> fails Failure {
  // This comes before the goal is hashed, which walks all of it.
  if passed_by(asked, limits) is some(limit) {
    fail Failure { chain: [], goal: asked, reason: :over_limit(limit) }
  }

  var goals = Goals { terms: [], parents: [], numbers: Map() }, nodes = List<Node>()
  _ = goals.number(asked, 0)
  while nodes.size < goals.terms.size {
    if goals.terms.size > limits.max_goals {
      fail failure_at(goals, nodes, limits.max_goals, :over_limit(:goals(limits.max_goals)))
    }

    at = nodes.size
    goal = goals.terms[at]
    if passed_by(goal, limits) is some(limit) {
      fail failure_at(goals, nodes, at, :over_limit(limit))
    }

    match choose(book, goal) {
      :missing => fail failure_at(goals, nodes, at, :missing_rule)
      :ambiguous(names) => fail failure_at(goals, nodes, at, :ambiguous(names))
      :chosen(position, bindings) => {
        rule = book.rules[position]
        var needs = List<Size>()
        for need in rule.needs { needs.push(goals.number(fill_in(need, bindings), at)) }
        nodes.push(Node { goal, rule, bindings, needs, parent: goals.parents[at] })
      }
    }
  }

  nodes
}

fn failure_at(goals: Goals, nodes: [Node], at: Size, take reason: Reason) -> Failure {
  chain = if at == 0 { List<Hop>() } else { chain_through(nodes, goals.parents[at]) }
  Failure { chain, goal: goals.terms[at], reason }
}

// Returns the hops from the original goal down to this node, which is the last of them.
pub fn chain_through(nodes: [Node], last: Size) -> List<Hop> {
  var chain: List<Hop> = [nodes[last].hop()], at = last
  while at > 0 {
    at = nodes[at].parent
    chain.push(nodes[at].hop())
  }

  chain.reverse()
  chain
}

pub fn Node.hop(self) -> Hop { Hop { goal: @goal, rule: @rule } }
