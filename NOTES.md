# Notes

## Open questions
SPEC.md is a brief, so these were decided without the owner.

- **Which cycles are permitted?** Those that pass through a rule marked lazy, meaning that its code doesn't use what it needs until it's run. Rules aren't lazy unless they say so.
- **If the most specific rule's needs can't be met, is a more general rule tried?** No. That failure is reported, since falling back would silently change the generated code.
- **What is the limit on?** There are two, and the caller can set both: the size of one goal, and the number of different goals. The length of a chain isn't limited.
- **Is a rule's size limited too?** Yes, each of its terms, by default to a million names. Terms are walked as they'd be written out, so without a limit one that `Term.new` doubled 60 times would keep `Rulebook.new` busy for good. The number is a guess, and the caller can change it.
- **Should `build_order` finish a knot before any step that uses it from outside?** It doesn't. In the demo, `List<Pair<Int, Tree<Text>>>` is built before the `List<Tree<Text>>` that its tree will call. That's safe if nothing is run until all is built, but not for a rule whose code calls its need at once, as a default value's might. Keeping each knot together would allow that, and would change the order of generated code.
- **May a goal have variables?** No, since the most specific rule could depend on what they stand for. For generic code, give the type parameter a name and a rule of its own.

## Rules that must always hold
1. A rule is used only if it matches the goal and is more specific than every other rule that does. If rules match and none wins, I'm told which ones tie.
2. The order in which I declare my rules never changes the answer, or the failure, or the error that refuses them.
3. A derivation is complete: each step has exactly what its rule needs, and no goal is derived twice. Its child links make a tree that reaches each step once.
4. Every cycle in a derivation passes through a lazy rule, and every back reference leads to its own step or one above it.
5. A failure shows a real chain of rules, from the goal that I asked for down to the one at fault, and no chain to it is shorter. For a cycle, it then takes a shortest way around.
6. The search always stops. No goal over a limit is derived, and no more rules are applied once one is made. Reaching a limit is never reported as a missing rule, nor the other way around.

## Other rules
- If there are several faults, the search reports the first that it meets, breadth first and in the order of each rule's needs. So the order of a rule's needs can decide which is reported.
- A cycle with no lazy rule is only reported if there's no other fault. If there are several, it's one through the first goal that's on any of them, in that same order, and it takes the shortest way around. Of ways that are equally short, the one by earlier needs is taken.
- In that order, the first goal past `max_goals` is at fault for being one too many, whatever else is wrong with it. A fault in any earlier goal is reported instead.
- The size limit applies to the original goal too.
- Two rules may have the same head. That's only a fault for a goal on which they tie.
- If several rules are faulty, a repeated name is reported before any other fault, and otherwise the least name in byte order. Of one rule's faults, its size comes first, and then its depth.
- The same name with different numbers of arguments is two different things. `List<>` isn't a term, and a variable can't have arguments.
- Tied rules are listed in the byte order of their names.
- The message for a passed limit shows five hops, and 80 bytes of each goal. The failure's own chain is whole.
- A printed tree stops indenting after 40 levels, and gives the level as a number.
