# Reviews

## 2027-01-09, at d965a91 (synonyms)
**No bug found.** One sentence of README.md was wrong about memory (gap 1 below).

### What I tried
All of it was through a separate program that adds the package.
- 120,000 random rulebooks with synonyms, goals and small limits, against a model written in Python for this review. They had ties, cycles, variables, repeated names and faulty synonyms. `derive` and `derive_all` agreed with it on every error, fault, chain, step, binding, link, outcome and printed tree, and every build order and knot kept its rules.
- Odd text: Unicode spaces, a byte-order mark, CR LF, a NUL, comment marks, and synonyms with odd names or that stand for a whole goal.
- Large inputs, each under 1 s: a ring of 500,000 synonyms, one name given 500,000 times, 100,000 rules that tie through synonyms, 50,000 generic heads, 99,999 cycles, and 50,000 goals that differ only in shape.
- The demo, with good, blocked, repeated and unreadable types. The Python that it wrote ran, and printed the right values.

### Gaps for the owner to decide
None gives a wrong answer. Times are for the whole call, and memory is the program's peak, which includes printing the forest.
1. **A meaning in a rule's need is copied for each goal that's made from it.** README.md said that a meaning is shared wherever it's used, and now says this. Let `Big` mean `Int` inside 990 `List`s, and let `Show<?a>` need `Enc<?a, Big>`. Then 50,000 goals took 4.5 s and 5.3 GB. Asking for the 50,000 `Enc` goals directly took 0.6 GB.
2. **Terms that you share are copied if they have a synonym in them.** 100,000 goals that share one 990-name term took 19 s and 11 GB, against 8 s and 1.8 GB by hand. It goes for rules too, where no limit bounds the total: 100 rules that share one need of 524,287 names took 3.7 GB, against 13 MB by hand.
3. **A synonym's name isn't checked or trimmed, though its meaning is.** `synonym("Octet ", " Byte")`, as from splitting `Octet = Byte`, is accepted and never applies. If the old rule for `Show<Octet>` is still there, `Show<List<Octet>>` silently gets the general rule for lists. A name such as `List<Octet>` is accepted and unused too. Should `synonym` refuse a name that `term` can't read as one name?
4. **The goal of a failure that passed a limit may be too large to print.** The message is safe, since it's cut short. But with 29 synonyms that each mean a `Pair` of the next, `failure.goal` prints as 3 GB, and each further one doubles that. A chain of 5,000,000 `List`s overflowed the stack in printing, though 500,000 didn't.
5. **A tie is worked out again for each goal.** 200 rules for `Show<List<?a>>`, each with its own name for the variable, took 28 s to block 10,000 goals.
6. **The two open questions in NOTES.md** behave as it says. An unused `Json` that means `List<Json>` refuses the whole rulebook, and so does `Int` meaning `Int`, which a schema's table of types could well have. A goal of 1,000,003 names fails with its last three synonyms left in.
