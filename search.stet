// Works downward from some goals, and finds every goal that they lead to and the rule for each.
//
// The search is breadth first, so faults are met nearest first, and each by a shortest chain.
// Cycles aren't judged here: a goal that's been seen is simply linked to.
part proofs/search

import ./chains { can_be_parent, chain_is_real, chain_through, shorter_chains_end_earlier }
import ./failure { Hop, HopFields, Reason }
import ./failure_spec { descends, is_at_fault, is_shortest, is_true_report }
import ./judging { Judgment, Pick, is_refusal, is_verdict, judge }
import ./limits { Limits, is_within, passed_by }
import ./matching { Bindings, binds_all, fill_in, fits, fitting_binds_all }
import ./nodes {
  Node, are_all_met, goals_follow, has_parents, is_complete, is_judged, is_search,
  needs_are_concrete,
}
import ./replacing { as_asked, replace_in_goal }
import ./rulebook { Rulebook }
import ./rules { Rule }
import ./terms { Term, is_concrete }

// Every goal that has been seen, numbered in the order that they were.
type Goals { terms: List<Term> = [], parents: List<Size?> = [], numbers: Map<Term, Size> = Map() }
  claim @parents.size == @terms.size
  claim every at, goal in @terms { @numbers.get(goal) == at }
  claim every goal, at in @numbers { at < @terms.size and @terms[at] == goal }

// Returns the goal's number, and adds it if it's new.
fn Goals.number(edit self, goal: Term, parent: Size?) -> Size {
  claim result < @terms.size and @terms[result] == goal
  claim if result < old @terms.size {
    @terms == old @terms and @parents == old @parents
  } else {
    @terms == old @terms + [goal] and @parents == old @parents + [parent]
  }

  if @numbers.get(goal) is some(known) { return known }
  @numbers[goal] = @terms.size
  @terms.push(goal)
  @parents.push(parent)
  @terms.size - 1
}

// Fills in each of a rule's needs, and returns their numbers.
fn Goals.number_needs(edit self, rule: Rule, bindings: Bindings, parent: Size) -> List<Size> {
  proved require every need in rule.needs { binds_all(bindings, need) }
  claim result.size == rule.needs.size
  claim every at, need in result {
    need < @terms.size and fits(rule.needs[at], bindings, @terms[need])
  }

  claim (old @terms).is_prefix_of(@terms) and (old @parents).is_prefix_of(@parents)
  claim every new in (old @terms.size)..@terms.size { @parents[new] == parent and result.has(new) }

  var needs = List<Size>()
  for need in rule.needs { needs.push(@number(fill_in(need, bindings), parent)) }
  needs
}

// A goal that's at fault. `number` is its place in the order that goals were met.
pub data Finding { number: Size, goal: Term, parent: Size?, reason: Reason }

// What a search found. If it stopped early, it has no nodes for the last of the goals that it met.
pub type Survey {
  pub readonly nodes: List<Node> = [],
  // The number of each goal that was asked for.
  pub readonly roots: List<Size> = [],
  // The goals that are missing, tied or have a variable, in the order that they were met.
  pub readonly findings: List<Finding> = [],
  // The goal that passed a limit.
  pub readonly last_straw: Finding? = none,
  goals: Goals = Goals {},
  // The rule for each goal that has been judged, or none if it's at fault.
  picks: List<Pick?> = [],
}

// A limit always stops a search. This says whether any other fault does.
pub type OnFault = stop | go_on

pub fn survey(book: Rulebook, given: [Term], limits: Limits, on_fault: OnFault) -> Survey {
  spec asked = given.map(goal => as_asked(goal, book.meanings, limits))

  claim result.is_sound(book.rules, asked, limits)
  claim if result.last_straw is none and (on_fault is :go_on or result.findings.is_empty()) {
    result.is_finished(asked)
  }

  // The limits bound the work too: once a goal has passed one, no more rules are applied.
  claim before Goals.number_needs(seen, _, _, _) {
    seen.terms.size <= limits.max_goals and every goal in seen.terms { is_within(goal, limits) }
  }

  var found = Survey {}
  for at, goal in given {
    invariant found.is_sound(book.rules, asked, limits) and found.has_judged_all()
    invariant found.roots.size == at and found.nodes.is_empty()

    // Synonyms are replaced a goal at a time, so that the limits bound this work too.
    if not found.ask(book, replace_in_goal(goal, book.meanings, limits), limits) { return found }
    if not found.judge_new(book, limits, on_fault) { return found }
  }

  // Each new goal is judged at once, and not when its turn comes to be expanded. Otherwise the
  // goals ahead of it could pass a limit first, or fill memory with more that are too large.
  while found.nodes.size < found.picks.size {
    invariant found.is_sound(book.rules, asked, limits) and found.has_judged_all()
    invariant found.roots.size == asked.size
    invariant are_all_met(asked, found.goals.terms, found.goals.parents)
    decreases limits.max_goals - found.nodes.size

    spec before = found
    found.expand_next(book)
    proof expansion_is_search(
      book.rules, asked, before.goals, before.nodes, found.goals, found.nodes,
    )
    if not found.judge_new(book, limits, on_fault) { break }
  }

  found
}

// Adds a goal that was asked for, and returns whether the search goes on.
fn Survey.ask(edit self, book: Rulebook, goal: Term, limits: Limits) -> Bool {
  // Adding a goal hashes all of it, so one that's too large or too deep is judged without that. It
  // can't be a repeat, or the search would have stopped already.
  if passed_by(goal, limits) is not none {
    @refuse(goal, none, judge(book, limits, goal, @picks.size, is_asked: true))
    return false
  }

  @roots.push(@goals.number(goal, none))
  true
}

// Judges each goal that hasn't been, and returns whether the search goes on.
fn Survey.judge_new(edit self, book: Rulebook, limits: Limits, on_fault: OnFault) -> Bool {
  proved require @has_judged_well(book.rules, limits) and @last_straw is none
  proved require every at, goal in @goals.terms { @goals.parents[at] is none or is_concrete(goal) }
  claim @has_judged_well(book.rules, limits) and @picks.size >= old @picks.size
  claim identical(@goals, old @goals) and identical(@nodes, old @nodes) and @roots == old @roots
  claim if @last_straw is some(last) { last.is_among(@goals) }
  claim if result {
    @has_judged_all()
  } else {
    @last_straw is not none or (on_fault is :stop and not @findings.is_empty())
  }

  for number in @picks.size..@goals.terms.size {
    invariant @picks.size == number and @last_straw is none and @has_judged_well(book.rules, limits)

    parent = @goals.parents[number]
    judgment = judge(book, limits, @goals.terms[number], number, is_asked: parent is none)
    if judgment.pick is not none {
      @picks.push(judgment.pick)
      continue
    }

    @refuse(@goals.terms[number], parent, judgment)
    if @last_straw is not none or on_fault is :stop { return false }
  }

  true
}

// Records what's wrong with the next goal.
fn Survey.refuse(edit self, take goal: Term, parent: Size?, take judgment: Judgment) {
  number = @picks.size
  if judgment.limit is some(limit) {
    @last_straw = Finding { number, goal, parent, reason: :over_limit(limit) }
  } else {
    @picks.push(none)
  }

  if judgment.fault is some(reason) { @findings.push(Finding { number, goal, parent, reason }) }
}

// Makes the node for the first goal that has none, which may add new goals.
fn Survey.expand_next(edit self, book: Rulebook) {
  proved require @nodes.size < @picks.size <= @goals.terms.size
  proved require is_verdict(book.rules, @goals.terms[@nodes.size], @picks[@nodes.size])
  claim identical(self, Survey { ..old self, nodes: @nodes, goals: @goals })
  claim is_expansion(book.rules, old @goals, old @nodes, @goals, @nodes)

  at = @nodes.size
  goal = @goals.terms[at]
  parent = @goals.parents[at]
  some(pick) = @picks[at] else {
    @nodes.push(Node { status: :at_fault(goal), needs: [], parent })
    return
  }

  rule = book.rules[pick.position]
  proof fitting_binds_all(rule.head, pick.bindings, goal)
  needs = @goals.number_needs(rule, pick.bindings, at)
  prove every need in needs { is_concrete(@goals.terms[need]) } by {
    needs_are_concrete(rule, pick.bindings, goal, @goals.terms[need])
  }

  hop = Frozen.of(HopFields { goal, rule })
  @nodes.push(Node { status: :solved(hop, pick.bindings), needs, parent })
}

pub spec fn Survey.first_finding(self) -> Finding? { @findings.first() else @last_straw }

// This doesn't copy the finding, since a tie can have the names of thousands of rules.
pub fn Survey.take_first_finding(edit self) -> Finding? {
  claim result == (old self).first_finding() and identical(@nodes, old @nodes)

  if @findings.is_empty() { @last_straw.take() } else { @findings.remove(0) }
}
