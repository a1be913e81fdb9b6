# recipes
This is a Stet package for code generators. You give it rules such as "a list can be printed if its items can", and goals such as printing a list of pairs. It works out which rule to apply to each goal and to all that the goal needs, and in what order to write their code. You then write the code for each rule.

It picks the most specific rule for each goal, shares repeated subgoals, and turns permitted cycles into back references. If a goal can't be met, it shows the chain of rules from that goal down to the missing piece.

## Deriving a whole schema
Add the package to your project with `stet add PATH/TO/THIS/FOLDER local/recipes`. Then put your rules in a `Rulebook`, and pass `derive_all` a goal for each of your types. It derives all that it can with one set of steps, and lists every fault that blocks the rest. Save this as src/main.stet, and run it with `stet run src/main.stet`.

```stet
import local/recipes { Rulebook, derive_all, rule, term }

fn main() {
  book = Rulebook.new([
    rule("int", "Show<Int>"),
    rule("list", "Show<List<?a>>", needs: ["Show<?a>"]),
    rule("pair", "Show<Pair<?a, ?b>>", needs: ["Show<?a>", "Show<?b>"]),
    rule("tree", "Show<Tree>", needs: ["Show<Int>", "Show<List<Tree>>"], is_lazy: true),
  ])

  goals = ["Show<List<Tree>>", "Show<Pair<File, Socket>>", "Show<Int>"].map(text => term(text))
  forest = derive_all(book, goals)
  Console.print("{forest}")

  for at, outcome in forest.outcomes {
    match outcome {
      :derived(step) => Console.print("{goals[at]} is step {step}")
      :blocked(fault) => Console.print("{goals[at]} is blocked by {forest.faults[fault].goal}")
    }
  }

  for knot in forest.knots {
    Console.print("{if knot.is_recursive { "let rec" } else { "let" }} {knot.steps}")
  }

  for fault in forest.faults { Console.print("{fault.failure()}") }
}
```
```text
Show<List<Tree>> by list
  Show<Tree> by tree
    Show<Int> by int
    Show<List<Tree>> (back reference)
Show<Int> (shared)
Show<List<Tree>> is step 0
Show<Pair<File, Socket>> is blocked by Show<File>
Show<Int> is step 1
let [1]
let rec [2, 0]
can't derive Show<Pair<File, Socket>>; rule pair needs Show<File>; no rule matches Show<File>
can't derive Show<Pair<File, Socket>>; rule pair needs Show<Socket>; no rule matches Show<Socket>
```

The program prints the tree of rules, and then what became of each goal. The `let` lines give the steps in the order to write their code, with those that need each other in one group. The last two lines say which rules are missing.

demo/main.stet is a whole generator, which writes Python. Build it with `stet build demo/main.stet -o tmp/demo`, and try `tmp/demo 'List<Pair<Int, Tree<Text>>>'`. It takes any number of types, writes the code for those that it can, and reports every fault in the rest.

### The forest
The list of goals may be empty or have repeats. The answer is a `Forest`, which has these fields:

| Field | What it holds |
|-|-|
| `outcomes` | Each of your goals is `:derived(step)` or `:blocked(fault)`, with a position in `steps` or in `faults`. A goal is blocked if it's at fault or leads to a fault, even through a lazy rule. If it leads to several, it gets the first in `faults`. |
| `steps` | There's one `Step` for each different goal that was derived, or that such a goal leads to. None is there that only blocked goals need. |
| `build_order`, `knots` | These give the order in which to write the steps' code. |
| `faults` | The goals that are missing, tied or have a variable come first, as they're met, breadth first from all of your goals at once. The cycles with no lazy rule follow, in that same order. Steps that lead to each other without passing a lazy rule are one fault, at the first of them that was met. |

### Steps and links
A step has its `goal`, its `rule`, the `bindings` of the rule's variables, and in `needs` a `Link` for each of the rule's needs, in order. A link has the position of a `step`, and a `kind`. The kind comes from a walk that starts at each derived goal in your order, and goes depth first and from left to right.

| Kind | What the walk finds |
|-|-|
| `:child` | The step is new. These links make the trees. |
| `:shared` | The step was already derived in an earlier branch or tree. |
| `:back` | It's this step or one above it, which ties a knot. |

A forest prints as that walk. If the walk has already reached one of your goals, that goal is one line, ending in "(shared)".

### The build order
The easiest way to generate code is one definition for each step, in `build_order`. Two steps are *tied* if each leads to the other through needs, and a *knot* is a step with all those tied to it.

- A step comes after every step that it leads to, however far down, except those in its own knot. That holds whether or not its rule is lazy.
- The steps of a knot stand next to each other.
- Inside a knot, a step that isn't lazy still comes after its needs.

So while a step is being built, its code may call any need that doesn't lead back to it, since all that such a call could reach is already built. Inside a knot, define every step before you run any: one that comes after a lazy step may still come before that step's needs.

`knots` is the same order, cut into its knots, so that you can write each as one group of definitions. A `Knot` has the positions of its `steps`, and `is_recursive` if it has several, or its one step needs itself.

## Deriving one goal
`derive` takes one goal. It returns a `Derivation`, or fails with a `Failure` for the first fault that it meets. A derivation has `steps`, `build_order` and `knots` as a forest does, and `steps[0]` is for your goal. A list of just that goal gives the same steps, positions and order, or has the same failure as its first fault.

```stet
import local/recipes { Failure, Rulebook, derive, rule, term }

fn main() {
  book = Rulebook.new([
    rule("int", "Show<Int>"),
    rule("list", "Show<List<?a>>", needs: ["Show<?a>"]),
    rule("pair", "Show<Pair<?a, ?b>>", needs: ["Show<?a>", "Show<?b>"]),
  ])

  for goal in ["Show<Pair<List<Int>, Int>>", "Show<List<Pair<Int, Socket>>>"] {
    found = derive(book, term(goal)) catch Failure(failure) {
      Console.print(failure.lines().join("\n  "))
      continue
    }

    Console.print("{found}")
  }
}
```
```text
Show<Pair<List<Int>, Int>> by pair
  Show<List<Int>> by list
    Show<Int> by int
  Show<Int> (shared)
can't derive Show<List<Pair<Int, Socket>>>
  rule list needs Show<Pair<Int, Socket>>
  rule pair needs Show<Socket>
  no rule matches Show<Socket>
```

## Terms and rules
A term is a name with optional arguments, or a variable such as `?a`. `term` reads one from text, where a name is any run of characters but whitespace and `< > , ?`. To convert your own types, use `Term.new(name, arguments)` and `Term.variable(name)`, which take any text as a name, and `Rule { name, head, needs, is_lazy }`.

A rule says that any goal which matches its head can be met, if all of its needs can. `Rulebook.new` fails with a `RuleError` if two rules have the same name, a need has a variable that its head lacks, or a term passes the limits below.

- **The most specific rule wins.** One rule is more specific than another if its head is a special case of the other's, and not the other way around. So `Show<List<Char>>` beats `Show<List<?a>>`, and `Eq<?a, ?a>` beats `Eq<?a, ?b>`, but `Eq<Int, ?b>` and `Eq<?a, Int>` tie on `Eq<Int, Int>`. Only heads count. If the winner's needs can't be met, no other rule is tried, since that would silently change the generated code.
- **A cycle is permitted only if it passes through a lazy rule.** No rule is lazy unless you mark it `is_lazy`. Do that if its code can be built before the code for its needs exists, as a function that only calls them later can.

If `term` or `rule` can't read its text, it fails with a `scan.ParseError`. From `rule`, the message also says which rule and which of its terms, as in ``in need 2 of rule pair: expected `>`, on line 1, column 8``. Needs count from 1, and the line and the column are within that term. Of several faulty terms, the head is reported first, and then the earliest need.

Wherever a term is printed, a name that couldn't be read as one name stands in double quotes, with a backslash before each double quote or backslash in it. That's a name that's empty, or has whitespace or one of `< > , ?`. So `Term.new("List<Int>")` prints as `"List<Int>"`, and a variable named `a b` as `?"a b"`. All other names print as they are, and so do the names of rules. Quoting falls short in two ways: `term` doesn't read quoted names back, and a name with quotes of its own may still look like a quoted one, as `term` reads `""` as a name of two characters, which prints like the empty name.

## Failures
A `Failure` has the `goal` at fault, the `chain` of goals and rules that leads down to it from yours, and a `reason`:

| Reason | Meaning |
|-|-|
| `:missing_rule` | No rule matches. |
| `:ambiguous(names)` | No match beats all the others. These are the ones that nothing beats. |
| `:eager_cycle(start)` | `chain[start..]` is a cycle with no lazy rule. |
| `:over_limit(limit)` | The search passed one of the limits below. |
| `:variable_in_goal(name)` | Your goal has a variable, and the best rule could depend on what that stands for. For generic code, use a name such as `T`, with a rule for `Show<T>`. |

The chain is a shortest one. For a cycle, it goes down to the nearest goal that's on one, and then takes the shortest way around that has no lazy rule.

Each `Hop` of the chain has a `goal` and its whole `rule`, which you read as `hop.goal` and `hop.rule`. A hop is shared by all the failures that pass through it, so its type is `Frozen<HopFields>`. Write `HopFields { goal, rule }` in a pattern, and `Frozen.of(HopFields { goal, rule })` to build one.

A forest's `Fault` has just the `goal` and the `reason`. `fault.failure()` writes out the whole `Failure`, with a shortest chain from any of your goals.

## Synonyms
To give a type another name, build the rulebook with `Rulebook.with_synonyms`. You get the answer that you'd get by writing each meaning out by hand, so one type never has two encodings.

```stet
import local/recipes { Rulebook, derive, rule, synonym, term }

fn main() {
  rules = [
    rule("byte", "Show<Byte>"),
    rule("list", "Show<List<?a>>", needs: ["Show<?a>"]),
    rule("bytes", "Show<List<Byte>>"),
  ]

  book = Rulebook.with_synonyms(rules, [synonym("Blob", "List<Octet>"), synonym("Octet", "Byte")])
  Console.print("{derive(book, term("Show<List<Blob>>"))}")
}
```
```text
Show<List<List<Byte>>> by list
  Show<List<Byte>> by bytes
```

- Wherever a synonym's name stands with no arguments, it's replaced by its meaning: in your goals, by either call, and in your rules' heads and needs. The same name with arguments stays, and so do the names of variables and rules.
- A meaning may use other synonyms, to any depth and in any order.
- All that you get back has the meanings: `book.rules`, steps, bindings, failures and what's printed. The one exception is for goals of over a million names, and is under "Limits".

`synonym` reads the name and the meaning from text, and drops the whitespace around the name, so you can give it the halves of `Octet = Byte`. The rest has to be one name, with no arguments and not a variable. Otherwise it fails with a `scan.ParseError` whose message begins "in the name of synonym", before any fault in the meaning, whose message begins "in the meaning of synonym". For a term of your own, write `Synonym { name, meaning }`, which takes any text as the name, unchanged.

The synonyms are checked before the rules, whether or not anything uses them. A fault in them is a `SynonymError`, for the least faulty name in byte order, and a fault in the rules is still a `RuleError`.

| `SynonymError` | Meaning |
|-|-|
| `:duplicate_name(name)` | The synonym is given twice, even with the same meaning. |
| `:variable_in_meaning(name, variable)` | It has a variable in its own meaning. |
| `:circular(name)` | It leads back to itself, directly or through others that have no other fault, as if `Json` meant `List<Json>`, or `Int` meant `Int`. For a recursive type, write a lazy rule. |
| `:too_large(name, limit)`, `:too_deep(name)` | Its meaning, as you declare it, passes the limits on a rule's term. |

## Limits
Rules can make goals that grow without end, so every search has limits. To change them, pass `derive` or `derive_all` a third argument, such as `Limits { max_goals: 500_000 }`. A term's size is its number of names and variables as it would be written out, so `Show<List<Int>>` has three. In rules and goals, the sizes and depths count the meanings of synonyms too.

| Limit | Default | What it limits | Passing it gives |
|-|-|-|-|
| `max_goal_size` | 1,000 | It limits the size of each goal, including your own. | `:over_limit(:goal_size(limit))` |
| `max_goals` | 100,000 | It limits the number of different goals met in the whole call, faulty or not. | `:over_limit(:goals(limit))` |
| `max_term_size` | 1,000,000 | It limits the size of each head, need and declared meaning. It's the last argument of `Rulebook.new` and `Rulebook.with_synonyms`. | `:too_large` |
| Depth | 4,096, which can't be changed | It limits how deep any term is nested. | `:over_limit(:nesting(limit))` for a goal, `:too_deep` for a rule or a synonym, and a `scan.ParseError` for text |

The length of a chain isn't limited.

If `derive_all` passes a limit, the whole call fails with `Stopped`. Its `faults` are those in the goals met earlier, and then the limit's own. Cycles aren't judged then.

If a goal has over a million names as you give it, and is over `max_goal_size` too, only its first million names have their synonyms replaced, or `max_goal_size` if that's more. It fails with the same reason and message as by hand, but the rest of the failure's `goal` keeps its synonyms.

## Time and memory
These times were measured on one machine, and are only a guide.

| Job | Time |
|-|-|
| Deriving one goal that leads to 50,000 types | 0.2 to 0.3 s |
| Asking for all 40,000 types of a schema | 0.3 s |
| Finding 30,000 faults along one chain | 0.1 s |
| Keeping and printing the 99,999 failures below one rule | 0.2 s |
| Asking for a goal of each of 50,000 generic heads that are made of the same few names | 0.5 s |
| Blocking 10,000 goals by a tie of 200 rules that only name their variables differently | 1 s |
| Resolving a chain of 500,000 synonyms | 0.5 s |

Some inputs cost much more.
- Time and memory can grow with `max_goal_size` and `max_goals` multiplied, so a search that nears both has taken 4 s and 3 GB. A goal that keeps doubling is only stopped promptly if `max_goal_size` is modest. Time also grows with the number of needs.
- Heads are found by their names and where those stand, but a goal is still tried against each head that would match it but for a repeated variable. A tie takes time for each pair of different heads in it, where heads that only name their variables differently count as one.
- A fault's chain costs nothing until you call `fault.failure()`, and then it costs a pointer for each hop, however large its rule is. With thousands of faults that are each thousands of hops deep, ask for just those that you'll show. The faults share one record of the search, which is kept as long as any of them is.
- In your goals and rules, a meaning is shared, but the names around a synonym are copied, even if your terms share them. So 100,000 goals of nearly 1,000 names, each with a synonym at the bottom, have taken 24 s and 10 GB.
- A rule's need is copied whole, meanings included, for each goal that's made from it. So 50,000 such goals, with a meaning of nearly 1,000 names, have taken 5 GB.

## What's proved
The statements in this section are proved for all rules and goals, in every call that returns or fails.

**Rules**
- `Rulebook.new` accepts your rules if, and only if, their names differ, their needs use only their heads' variables and no term is too deep or too large. Its error names a fault that's really there.
- The same rules in another order give an identical rulebook, and so the same derivations, forests and failures. If they're refused, it's with the same error.

**Synonyms**
- `Rulebook.with_synonyms` fails with a `SynonymError` if, and only if, a synonym has one of the faults above. The error names a fault that's really there, in the faulty synonym whose name comes first in byte order.
- Otherwise each synonym stands for its declared meaning, with the synonyms in that replaced until none is left.
- Your rules are accepted if, and only if, they would be with each meaning written out by hand, and the rulebook has them in that form.
- The order of the rules changes neither the rulebook nor the error. For the order of the synonyms, that's only tested.
- `derive` derives a goal if, and only if, it would by hand with no synonyms, and with the same goals and rules in its steps.
- Two goals in a list that mean the same are given the same step, if either is derived.

In the rest of this section, "your goal" means your goal with each meaning written out. The exception is a goal that has over a million names and is over `max_goal_size` too. That's never derived, and its failure is about the goal with only some of its synonyms replaced.

**Derivations**
- Each step's rule matches its goal, and is more specific than every other rule that does. A more specific rule matches no goal that the other doesn't.
- A step's `bindings` turn its rule's head into its goal, and bind nothing else.
- A derivation starts at your goal, which has no variable. Each step links to exactly what its rule needs, no goal has two steps, and no step is unneeded.
- Every goal in it is within the limits on size and depth, and there are at most `max_goals` of them.
- The `:child` links make a tree that reaches each step once. A link is `:back` if, and only if, it leads to its own step or one above it in that tree, and every cycle has such a link.

**Failures**
- A failure's chain runs from your goal to the one at fault, by the winning rule at each hop, and its reason is true. No rule matches a missing goal, a reported cycle is real and has no lazy rule, and a reported limit really was passed. A tie names exactly the unbeaten matches, once each and in order.
- Unless the fault is a cycle, no shorter chain leads to its goal. Nor does one lead to any goal that's missing, tied or too large.
- A cycle is only reported if no goal is missing, tied or too large. No shorter chain reaches a cycle that has no lazy rule, and there's no shorter way around from its goal without one.

**Lists of goals,** unless a limit stops the call
- A goal in your list is derived if, and only if, `derive` would derive it under the same limits. Each goal in that derivation then has a step in the forest, with the same rule.
- A forest's steps, bindings and links keep the rules above for a derivation, except that there may be several trees. Each tree starts at a goal of yours that was derived, and a `:derived` outcome points to the step for that very goal.
- Each fault's failure is true, in the sense above, and no chain from any of your goals to its goal is shorter. For a cycle, no way around without a lazy rule is shorter either.
- Every goal that yours lead to, and that's missing, tied or has a variable, is listed. So is every cycle with no lazy rule, at a goal that leads to it and back without one. No two faults are at the same goal, or at goals that lead to each other without a lazy rule.
- A goal is blocked if, and only if, it's at or leads to a listed fault, and it's given the first of those.

If a limit does stop the call, the last fault is a limit that really was passed, and no other is a limit or a cycle. Each fault is true, and has a shortest chain.

**Ending and panics**
- `Rulebook.new`, `Rulebook.with_synonyms`, `derive`, `derive_all` and `Fault.failure` always end. That doesn't say how soon, but no more rules are applied once a goal has been made that passes a limit.
- Those five, `term`, `rule`, `synonym`, and the printing of a derivation, a forest, a `Stopped` or a failure's lines never panic, with these exceptions:
  - They can run out of memory or stack. The tests run the deepest terms that the limits allow. Printing or comparing a much deeper term can overflow the stack, and printing a much larger one can fill memory. You can build such a term with `Term.new`, or get one from nested synonyms, as the `goal` of a failure that passed a limit. That failure's message is safe to print.
  - `Rulebook.with_synonyms`, `derive` and `derive_all` panic if the graph library does, as for more than 2^30 goals, synonyms or links, or if it gives a wrong answer.

## What's checked on every call
A graph library finds the build order, the cycles with no lazy rule, and the order and cycles of synonyms. Its answers aren't proved, so each is checked for all that the package relies on, and the call panics if a check fails. The checks are proved to let no wrong result reach you. So in any derivation or forest that you get:
- `build_order` has each step once. A step comes after all that it leads to outside its own knot, and after all of its needs unless it's lazy.
- Each knot's steps stand next to each other, and `knots` is the order cut into exactly its knots, with the recursive ones marked.
- Every cycle has a lazy rule.

## What's only tested
These are tested by examples, or against slow models on random rules and on every graph of three goals with up to two needs each.
- The graph library's answers pass the checks above.
- The tree is the one that a walk from left to right finds, so a `:shared` link leads to an earlier branch or tree.
- The right fault and the right chain are reported among those that are equally near, and the right goal is named as one too many.
- A list's faults come in the order given above, the first goal of a group of cycles is the one named, and a stopped call lists all the faults in the goals met earlier.
- A list of one goal has the same positions, order and first failure as `derive`, and blocked goals don't change the positions or the order of the rest.
- With synonyms, the positions, the order, the faults and the failures are exactly those by hand, and the order of the synonyms changes nothing.
- Text is read and printed as described above, and reading and printing always end. That includes which term of a rule an error names, which names a synonym may have, and which names are quoted.
- A hop costs the same whatever its rule, few heads are tried for a goal, and the names of variables don't slow a tie.

The scripts test/large.stet, test/large_lists.stet and test/large_synonyms.stet run the largest inputs. They check their answers, and only print their times.

## Working on the package
Run `stet test --scripts` for the tests and the scripts, and `stet prove` for the proofs.

The public names are in recipes.stet, and each other module begins by saying what it does. A claim stands on the function or type that it's about, and the laws about several calls are in proved.stet. Every lemma is in proofs/, in the file that's named after its module. The slow models are tests/model.tests and tests/graphs.tests, and test/samples.stet has the rules and terms that the tests share. NOTES.md has the rules that must always hold, and the finer points that this page leaves out.
