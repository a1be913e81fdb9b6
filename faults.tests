import ./cycles { eager_cycles }
import ./recipes { rule, term }
import ./rulebook { Rulebook }
import ./search { survey }

// Top needs a missing goal two hops down, and a cycle that leads to another missing goal.
fn nodes_and_faults() -> (List<Node>, List<Fault>) {
  book = Rulebook.new([
    rule("top", "Top", ["Fine", "Near", "P"]),
    rule("fine", "Fine"),
    rule("near", "Near", ["Gone"]),
    rule("p", "P", ["Q"]),
    rule("q", "Q", ["P", "Lost"]),
  ])

  found = survey(book, [term("Top")], Limits {}, :go_on)
  nodes = Frozen.of(found.nodes)
  cyclic = cycle_faults(nodes, eager_cycles(found.nodes, :all))
  (found.nodes, faults_for(nodes, found.findings) + cyclic)
}

test "each fault can write out its own chain" {
  (_, faults) = nodes_and_faults()
  chains = faults.map(fault => fault.failure().chain.map(hop => hop.rule.name).join(" "))
  expect chains == ["top near", "top p q", "top p q"]
  expect faults.map(fault => fault.goal.text()) == ["Gone", "Lost", "P"]
  expect faults[2].reason == :eager_cycle(1)
}

test "a node is blocked by the first fault that it leads to, even if it's on a cycle itself" {
  (nodes, faults) = nodes_and_faults()
  expect nodes.map(node => node.goal().text()).join(" ") == "Top Fine Near P Gone Q Lost"
  expect first_faults(nodes, faults) == [0, none, 0, 1, 0, 1, 1]
}
