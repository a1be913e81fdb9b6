// Why the order of the rules can't change which error is the first.
part of rules

pub proof fn one_error_is_first(
  a: [Rule],
  b: [Rule],
  limit: Size,
  in_a: RuleError,
  in_b: RuleError,
) {
  require is_permutation(a, b) and is_first_error(a, limit, in_a) and is_first_error(b, limit, in_b)
  claim in_a == in_b

  permutation_has_same_items(a, b)
  prove every name: Text {
    if is_repeated(a, name) {
      not a.all_distinct(rule => rule.name) and any rule in a { rule.name == name }
    }
  }
}
