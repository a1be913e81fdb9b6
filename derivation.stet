// The tree of rules that derives a goal.
import ./choice { is_chosen }
import ./cycles { is_eager_cycle }
import ./failure { Failure, is_true }
import ./limits { Limits, is_within }
import ./matching { Bindings, fits }
import ./rules { Rule, Rulebook }
import ./search { Node, has_parents, is_solved, is_walk, path_to, walk_is_chain }
import ./terms { Term, has_variable }

pub type Derivation {
  // One step for each different goal. The first is for the original goal, and is the tree's root.
  pub readonly steps: List<Step>,
  // The position of every step, each after those that it needs. Only a lazy rule's step can come
  // before one of its needs, and only if that need leads back to it.
  pub readonly build_order: List<Size>,
}

// One use of a rule. `bindings` says what the rule's variables stand for here, and `needs` has a
// link for each of the rule's needs, in the rule's order.
pub data Step { goal: Term, rule: Rule, bindings: Bindings, needs: List<Link> }

// `step` is a position in the derivation's steps.
pub data Link { step: Size, kind: LinkKind }

// How a walk from the root, depth first and from left to right, finds the step that's linked to.
pub type LinkKind =
  // It's new. These links make the tree, and each step but the root has exactly one.
  | child
  // It has been walked already, in an earlier branch.
  | shared
  // It's still being walked: it's this step, or one above it. This ties a recursive knot.
  | back

// Below this level a line gives its level as a number, or a long chain would be nearly all spaces.
const deepest_indent = 40

// Prints the tree, with a line for the root and one for each link.
pub Derivation is Shown {
  fn text(self) -> Text {
    var lines = List<Text>(), waiting: List<(Link, Size)> = [(Link { step: 0, kind: :child }, 0)]
    while waiting.pop() is some((link, level)) {
      step = @steps[link.step]
      note = match link.kind {
        :child => "by {step.rule.name}"
        :shared => "(shared)"
        :back => "(back reference)"
      }

      lines.push("{indent(level)}{step.goal} {note}")
      if link.kind is :child {
        for need in reverse step.needs { waiting.push((need, level + 1)) }
      }
    }

    lines.join("\n")
  }
}

fn indent(level: Size) -> Text {
  if level <= deepest_indent {
    "  ".repeat(level)
  } else {
    "{"  ".repeat(deepest_indent)}[{level}] "
  }
}

// Whether the step has the best rule for its goal, and links to exactly what that rule needs.
pub spec fn is_right(rules: [Rule], steps: [Step], step: Step) -> Bool {
  is_chosen(rules, step.rule, step.goal)
    and fits(step.rule.head, step.bindings, step.goal)
    and step.needs.size == step.rule.needs.size
    and every at, link in step.needs {
      link.step < steps.size and fits(step.rule.needs[at], step.bindings, steps[link.step].goal)
    }
}

pub spec fn Step.links_to(self, number: Int) -> Bool {
  any link in @needs { link.step == number }
}

// Whether the order has every step once, and puts each that isn't lazy after all that it needs.
pub spec fn Derivation.can_be_built(self) -> Bool {
  @build_order.size == @steps.size
    and (every number in 0..@steps.size { @build_order.has(number) })
    and every at, number in @build_order {
      number < @steps.size and every link in @steps[number].needs {
        @steps[number].rule.is_lazy or @build_order[..at].has(link.step)
      }
    }
}

pub fn derive(book: Rulebook, goal: Term, limits: Limits) -> Derivation fails Failure {
  claim if succeeds {
    1 <= result.steps.size <= limits.max_goals
      and result.steps[0].goal == goal
      and result.steps.all_distinct(step => step.goal)
      and every step in result.steps { is_right(book.rules, result.steps, step) }
  }

  // No step is there without being needed.
  claim if succeeds {
    every at in 1..result.steps.size {
      any earlier in 0..at { result.steps[earlier].links_to(at) }
    }
  }

  // A goal that's too large, or that has a variable, is never derived.
  claim if succeeds {
    every step in result.steps { is_within(step.goal, limits) }
  }

  claim if succeeds {
    every name: Text { not has_variable(goal, name) }
  }

  claim if succeeds { result.can_be_built() }
  claim if fails Failure(found) { is_true(book.rules, goal, limits, found) }
  claim terminates

  nodes = search.explore(book, goal, limits)
  match cycles.order(nodes) {
    :order(build_order) => Derivation { steps: to_steps(nodes), build_order }
    :eager_cycle(cycle) => {
      // The chain goes down to the cycle, and then once around it.
      above = path_to(nodes, cycle[0])
      start = above.size - 1
      path = above[..start] + cycle
      proof walk_is_chain(book.rules, nodes.map(node => node.goal), nodes, path, cycle[0])
      chain = path.map(number => nodes[number].hop())
      fail Failure { chain, goal: nodes[cycle[0]].goal, reason: :eager_cycle(start) }
    }
  }
}

fn to_steps(nodes: [Node]) -> List<Step> {
  claim result.size == nodes.size
  claim every number, node in nodes {
    result[number].goal == node.goal
      and result[number].rule == node.rule
      and identical(result[number].bindings, node.bindings)
      and result[number].needs.size == node.needs.size
      and every at, need in node.needs { result[number].needs[at].step == need }
  }

  kinds = link_kinds(nodes)
  var steps = List<Step>()
  for number, node in nodes {
    needs =
      List.filled_by(node.needs.size, at => Link { step: node.needs[at], kind: kinds[number][at] })
    steps.push(Step { goal: node.goal, rule: node.rule, bindings: node.bindings, needs })
  }

  steps
}

// Returns the kind of each need of each node. It keeps its own stack, since a chain of goals can
// be longer than recursion could follow.
fn link_kinds(nodes: [Node]) -> List<List<LinkKind>> {
  var kinds = List.filled(nodes.size, List<LinkKind>())

  // What a link to each node would be, if the walk came to one now.
  var kind_now = List.filled(nodes.size, LinkKind.child), stack: List<Size> = [0]
  kind_now[0] = :back
  spec var links_left = nodes.map(node => Int(node.needs.size))
  while stack.last() is some(number) {
    invariant kinds.size == nodes.size and links_left.size == nodes.size
    invariant every at, left in links_left {
      0 <= left and left == nodes[at].needs.size - kinds[at].size
    }

    decreases (links_left.sum(), stack.size)

    if nodes[number].needs.get(kinds[number].size) is some(need) {
      kinds[number].push(kind_now[need])
      spec links_left = links_left.with_item_at(number, links_left[number] - 1)
      if kind_now[need] is :child {
        kind_now[need] = :back
        stack.push(need)
      }
    } else {
      kind_now[number] = :shared
      _ = stack.pop()
    }
  }

  kinds
}
