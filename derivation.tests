import ./recipes { rule, term }

test "a later root starts a tree only if the walk hasn't reached it" {
  book = Rulebook.new([rule("a", "A", ["B"]), rule("b", "B"), rule("c", "C", ["A", "B"])])
  found = survey(book, ["A", "B", "C", "A"].map(goal => term(goal)), Limits {}, :go_on)
  (roots, steps) = to_steps(found.nodes, found.roots)
  expect print_trees(steps, roots) == """
    A by a
      B by b
    B (shared)
    C by c
      A (shared)
      B (shared)
    A (shared)
    """
}
