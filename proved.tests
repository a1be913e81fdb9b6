import ./recipes { rule, term }

// Its claim is only about the calls that return.
test "winner_matches_less builds the loser's bindings" {
  winner = rule("winner", "P<List<?b>, ?a>")
  loser = rule("loser", "P<?a, ?b>")
  expect winner_matches_less(winner, loser, term("P<List<Int>, Text>"))
    == Map.of_pairs([("a", term("List<Int>")), ("b", term("Text"))])
}
