import recipes { Failure }

test "a recursive type's code is defined before anything that uses it at once" {
  expect generate("List<Tree<List<Byte>>>") == """
    # Show<List<Tree<List<Byte>>>> by list
    #   Show<Tree<List<Byte>>> by tree
    #     Show<List<Byte>> by bytes
    #     Show<List<Tree<List<Byte>>>> (back reference)
    {helpers}
    show_2 = lambda xs: bytes(xs).hex()
    show_1 = lambda tree: show_2(tree[0]) + show_0(tree[1])
    show_0 = list_of(show_1)
    """
}

expect generate("List<Socket>") fails Failure { reason: :missing_rule, .. }
