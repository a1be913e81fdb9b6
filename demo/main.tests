test "a recursive type's code is defined before anything that uses it at once" {
  expect generate(["List<Tree<List<Byte>>>"]).code == """
    # Show<List<Tree<List<Byte>>>> by list
    #   Show<Tree<List<Byte>>> by tree
    #     Show<List<Byte>> by bytes
    #     Show<List<Tree<List<Byte>>>> (back reference)
    {helpers}
    show_2 = lambda xs: bytes(xs).hex()
    show_1 = lambda tree: show_2(tree[0]) + show_0(tree[1])
    show_0 = list_of(show_1)
    """
}

test "a type that's blocked gives its failure, and no code" {
  output = generate(["List<Socket>"])
  expect output.code is none and output.failures.map(failure => failure.reason) == [:missing_rule]
}

test "several types share their code, and those that are blocked don't lose the rest" {
  output = generate(["List<Int>", "Pair<File, Socket>", "Int"])
  expect output.failures.map(failure => failure.goal.text()) == ["Show<File>", "Show<Socket>"]
  expect output.code == """
    # Show<List<Int>> by list
    #   Show<Int> by int
    # Show<Int> (shared)
    {helpers}
    show_1 = str
    show_0 = list_of(show_1)
    printers = [show_0, None, show_1]
    """
}
