# Notes

## Open questions
There are none.

## Rules that must always hold
1. A rule is used only if it matches the goal and is more specific than every other rule that does. If rules match and none wins, I'm told which ones tie.
2. The order in which I declare my rules never changes the answer, or the failure, or the error that refuses them.
3. A derivation is complete: each step has exactly what its rule needs, and no goal is derived twice. Its child links make a tree that reaches each step once. For a list of goals they make a forest, and no step is there that only blocked goals need.
4. Every cycle in a derivation passes through a lazy rule, and every back reference leads to its own step or one above it.
5. A failure shows a real chain of rules, from a goal that I asked for down to the one at fault, and no chain to it from any of my goals is shorter. For a cycle, it then takes a shortest way around.
6. The search always stops. No goal over a limit is derived, not even one of my own, and no more rules are applied once one is made. Reaching a limit is never reported as a missing rule, nor the other way around.
7. When I reach a step in the build order, all that it could ever call is already built, apart from its own knot. A knot is a step with all those that it leads to and that lead back to it.
8. Unless a limit stops the call, a goal in my list is derived exactly when it would be by itself, and by the same rules all the way down. Every fault that my goals lead to is then listed once, and nothing else is.
9. Where a rulebook with synonyms is accepted, I get the answer that I'd get by writing each meaning out by hand, in my rules and my goals. The one exception is the `goal` in the failure for a goal that has more than a million names as I give it, and is over `max_goal_size` too. README.md says how much of that is replaced.
10. `Rulebook.new` fails only with a `RuleError`, and that has no case for a synonym.
11. A synonym that's read from text has a name that I could write in a goal.

## Other rules
These are the ones that neither SPEC.md nor README.md gives.

**Terms, rules and synonyms**
- The same name with different numbers of arguments is two different things. `List<>` isn't a term, and a variable can't have arguments.
- Two rules may have the same head. That's only a fault for a goal on which they tie, and tied rules are listed in the byte order of their names.
- If several rules are faulty, a repeated name is reported before any other fault, and otherwise the least name in byte order. Of the faults in one rule or one synonym, a repeated name comes first, and then its size, its depth and a variable.
- Once a meaning's own synonyms are replaced, it may be any size.
- If a synonym's name can't be read, the message gives it as I passed it, and the line and the column are within that text. The whitespace that's dropped around a name is any of Unicode's.

**The order of a search**
- Goals are met breadth first: all of mine, and then the needs of each in its rule's order. Nothing is searched below a goal that's missing, tied or has a variable. `derive` reports the first fault that it meets, so the order of a rule's needs can decide which that is.
- The first goal past `max_goals` is at fault for being one too many, whatever else is wrong with it. The one exception is under `max_goals: 0`, where my first goal's size, depth and variable are still judged before it's counted. So there a list of just `Show<?x>` gets two faults: the variable, and then one goal too many.
- `derive` only reports a cycle with no lazy rule if there's no other fault. If there are several, it's one through the first goal that was met on any of them. Of ways around that are equally short, the one by earlier needs is taken.
- A list's steps are numbered breadth first from the goals that were derived, so blocked goals have no effect on positions, links or the build order.
- Where the rules for the build order leave a choice, any order will do.

**Printing**
- The message for a passed limit shows five hops, and at most 80 bytes of each goal, counting its quotes and backslashes. The failure's own chain is whole.
- A variable that a message names is quoted as it would be in a term. The name of a faulty synonym is never quoted.
- A printed tree stops indenting after 40 levels, and gives the level as a number.
