import ./recipes { rule, term }

// Its claim is only about the calls that return.
test "winner_matches_less gets to its end" {
  winner_matches_less(
    rule("winner", "P<List<?b>, ?a, ?a>"),
    rule("loser", "P<?a, ?b, ?c>"),
    term("P<List<Int>, Text, Text>"),
  )
}
