# Reviews

## 2027-01-09, at 5d492bb (the rest of the package)
**One bug, of time and memory.** I found no wrong answer.

### Bug: writing out the faults below a rule with many needs takes minutes, or gigabytes
**Input.** One type stands for a whole schema, as a union of its messages would, and its members have no rules yet. The limits are the defaults.
```stet
needs = List.filled_by(count, at => term("Show<T{at}>"))
book = Rulebook.new([Rule { name: "schema", head: term("Show<Schema>"), needs }])
forest = derive_all(book, [term("Show<Schema>")])
```
Then print each `fault.failure()` in turn, as README.md's example does, or keep them with `forest.faults.map(fault => fault.failure())`, as the demo does.

**The right answer** is these same failures, in under a second and about 100 MB. Each has one hop, and its message is under 100 bytes. README.md warns only of "thousands of deep faults", and these aren't deep. Asking for the 99,999 members directly, and printing every failure, takes 0.2 s and 103 MB.

**What it did.** `derive_all` itself took under 0.1 s each time. The rest went on the failures:

| `count` | Failures are | Time | Peak memory |
|-|-|-|-|
| 20,000 | printed in turn | 3 s | 26 MB |
| 99,999 | printed in turn | 108 s | 130 MB |
| 5,000 | kept | 1 s | 1.3 GB |
| 10,000 | kept | 5 s | 5.4 GB |

The members needn't all be faulty. With 40,000 members that each have a rule, of which 4,000 need a type that has none, keeping the 4,000 failures took 8.6 GB, for 0.5 MB of messages. Asking for the members directly took 95 MB.

### What else I tried
The last review had synonyms and small rulebooks, so I left those out. All but the demo was through a separate program that adds the package.
- 2,000 random schemas of 20 to 2,000 types, with up to 6,000 steps and knots of up to 217, against a new model in Python. Each ran under four sets of limits, among them exactly enough goals and one too few. `derive` and `derive_all` agreed with it on every fault, chain, outcome, step and link, and every build order and knot kept its rules.
- Every Unicode character before, inside and after a name, the columns of errors, messages cut inside a character, and limits of 0, 1 and 2^56.
- 200 tasks sharing one rulebook, with the deepest terms, and 100,000 small calls on a rulebook of 50,000 rules.
- Families of generic rules: tuples of each size, conversions between each pair of 300 types, and 990 ever more specific heads.
- The demo, with a variable, a byte that isn't UTF-8, nested trees and a type over the size limit.

### Gaps for the owner to decide
README.md gives the rule behind each of these, but not how much it can hurt.
1. **Generic heads that are made of the same few names are slow.** Take test/large.stet's 50,000 function types, and give each head one variable, as in `Show<Fn<T0, T1, T2, T3, T4, ?r>>`. Asking for one goal of each took 103 s, against 0.3 s with `Int` in place of `?r`. 10,000 took 1.3 s, and 100,000 hadn't finished after 400 s.
2. **One growing type loses the whole list.** Let the lazy rule for `Show<Nest<?a>>` need `Show<?a>` and `Show<Nest<Pair<?a, ?a>>>`, which is the usual nested type. With `Show<Nest<Int>>` in a list, `derive_all` fails, so `Show<Int>` beside it gets no step, and another goal's cycle isn't reported. Should a goal that's too large block only the goals that lead to it?
3. **That failure's message names `max_goal_size`, and raising it only delays the same failure.** It took 0.1 s at a million, 8 s at 100 million and 60 s at a billion.
4. **Two different terms can print alike.** `Term.new("List<Int>")` is one name, and is easily written in place of `term("List<Int>")`. Showing it fails with "no rule matches Show<List<Int>>", though the rule for lists is there. Under a rule for `Enc<?a>`, the two get separate steps that both print as `Enc<List<Int>> by any`.

## 2027-01-09, at d965a91 (synonyms)
**No bug found.** One sentence of README.md was wrong about memory (gap 1 below).

### What I tried
All of it was through a separate program that adds the package.
- 120,000 random rulebooks with synonyms, goals and small limits, against a model written in Python for this review. They had ties, cycles, variables, repeated names and faulty synonyms. `derive` and `derive_all` agreed with it on every error, fault, chain, step, binding, link, outcome and printed tree, and every build order and knot kept its rules.
- Odd text: Unicode spaces, a byte-order mark, CR LF, a NUL, comment marks, and synonyms with odd names or that stand for a whole goal.
- Large inputs, each under 1 s: a ring of 500,000 synonyms, one name given 500,000 times, 100,000 rules that tie through synonyms, 50,000 generic heads, 99,999 cycles, and 50,000 goals that differ only in shape.
- The demo, with good, blocked, repeated and unreadable types. The Python that it wrote ran, and printed the right values.

### Gaps for the owner to decide
None gives a wrong answer. Times are for the whole call, and memory is the program's peak, which includes printing the forest.
1. **A meaning in a rule's need is copied for each goal that's made from it.** README.md said that a meaning is shared wherever it's used, and now says this. Let `Big` mean `Int` inside 990 `List`s, and let `Show<?a>` need `Enc<?a, Big>`. Then 50,000 goals took 4.5 s and 5.3 GB. Asking for the 50,000 `Enc` goals directly took 0.6 GB.
2. **Terms that you share are copied if they have a synonym in them.** 100,000 goals that share one 990-name term took 19 s and 11 GB, against 8 s and 1.8 GB by hand. It goes for rules too, where no limit bounds the total: 100 rules that share one need of 524,287 names took 3.7 GB, against 13 MB by hand.
3. **A synonym's name isn't checked or trimmed, though its meaning is.** `synonym("Octet ", " Byte")`, as from splitting `Octet = Byte`, is accepted and never applies. If the old rule for `Show<Octet>` is still there, `Show<List<Octet>>` silently gets the general rule for lists. A name such as `List<Octet>` is accepted and unused too. Should `synonym` refuse a name that `term` can't read as one name?
4. **The goal of a failure that passed a limit may be too large to print.** The message is safe, since it's cut short. But with 29 synonyms that each mean a `Pair` of the next, `failure.goal` prints as 3 GB, and each further one doubles that. A chain of 5,000,000 `List`s overflowed the stack in printing, though 500,000 didn't.
5. **A tie is worked out again for each goal.** 200 rules for `Show<List<?a>>`, each with its own name for the variable, took 28 s to block 10,000 goals.
6. **The two open questions in NOTES.md** behave as it says. An unused `Json` that means `List<Json>` refuses the whole rulebook, and so does `Int` meaning `Int`, which a schema's table of types could well have. A goal of 1,000,003 names fails with its last three synonyms left in.
