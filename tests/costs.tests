// Each of these takes little work, unless something is done again for each goal or each failure
// that needn't be. Then it runs out of the time that a test is allowed.
import recipes { Rule, Rulebook, Term, derive_all, rule, term }

fn members(count: Size) -> List<Term> { List.filled_by(count, at => term("Show<T{at}>")) }

test "the failures below a rule with 99,999 needs are printed without copying it for each" {
  schema = Rule { name: "schema", head: term("Show<Schema>"), needs: members(99_999) }
  faults = derive_all(Rulebook.new([schema]), [schema.head]).faults
  expect faults.size == 99_999
  for at, fault in faults {
    expect fault.failure().text()
      == "can't derive Show<Schema>; rule schema needs Show<T{at}>; no rule matches Show<T{at}>"
  }

  expect faults[99_998].failure().chain.map(hop => hop.rule) == [schema]
}
