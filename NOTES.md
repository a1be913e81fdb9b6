# Notes

## Open questions
- Sharing hops had to change a type, and each way of doing that breaks some program. I kept the type of every field, so `hop.rule == rule` compiles, and so does passing a chain as a `[Hop]`. The price is that a pattern that's written `Hop { goal, rule }` has to become `HopFields { goal, rule }`, though it only reads. Is that the right one to give up?

## Rules that must always hold
1. A rule is used only if it matches the goal and is more specific than every other rule that does. If rules match and none wins, I'm told which ones tie.
2. The order in which I declare my rules never changes the answer, or the failure, or the error that refuses them.
3. A derivation is complete: each step has exactly what its rule needs, and no goal is derived twice. Its child links make a tree that reaches each step once. For a list of goals they make a forest, and no step is there that only blocked goals need.
4. Every cycle in a derivation passes through a lazy rule, and every back reference leads to its own step or one above it.
5. A failure shows a real chain of rules, from a goal that I asked for down to the one at fault, and no chain to it from any of my goals is shorter. For a cycle, it then takes a shortest way around.
6. The search always stops. No goal over a limit is derived, and no more rules are applied once one is made. Reaching a limit is never reported as a missing rule, nor the other way around.
7. When I reach a step in the build order, all that it could ever call is already built, apart from its own knot. A knot is a step with all those that it leads to and that lead back to it.
8. Unless a limit stops the call, a goal in my list is derived exactly when it would be by itself, and by the same rules all the way down.
9. Unless a limit stops the call, every fault that my goals lead to is listed once, and nothing else is.
10. Where a rulebook with synonyms is accepted, I get the answer that I'd get by writing each meaning out by hand, in my rules and my goals. The one exception is a goal that has more than a million names as I give it, and is over `max_goal_size` too. Only its first million names are replaced, or the first `max_goal_size` if that's more. It fails with the same reason and message as by hand, but the rest of the failure's `goal` keeps its synonyms.
11. With no synonyms, my programs compile unchanged, with the same answers and speed. So `Rulebook.new` fails only with a `RuleError`, and that has no case for a synonym. There are two exceptions. A `Hop` is shared, so code that builds one, or takes one apart with a pattern, names `HopFields`. And a name that couldn't be read as one name is printed in quotes.
12. A synonym that's read from text has a name that I could write in a goal.

## Other rules
- A cycle is permitted only if it passes through a rule marked lazy, meaning that its code doesn't use what it needs until it's run. Rules aren't lazy unless they say so.
- If the most specific rule's needs can't be met, that failure is reported. No more general rule is tried, since falling back would silently change the generated code.
- A search has two limits, and the caller can set both: the size of one goal (1,000 names by default), and the number of different goals (100,000). The length of a chain isn't limited.
- Each of a rule's terms may have a million names, as it would be written out, unless the caller sets another limit.
- A goal has no variables, since the most specific rule could depend on what they stand for.
- In the build order, a knot's steps stand next to each other, and one that isn't lazy comes after its needs even there. Where the rules leave a choice, any order will do.
- If a rule can't be read, the message gives its name, and its head or the need at fault, counting from 1. The line and the column are within that term. Of several faulty terms, the head is reported first, and then the earliest need.
- If a synonym's name can't be read, the message gives it as I passed it, and the line and the column are within that text. The whitespace that's dropped around a name is any of Unicode's.
- If one goal has several faults, `derive` reports the first that it meets, breadth first and in the order of each rule's needs. So the order of a rule's needs can decide which is reported.
- `derive` only reports a cycle with no lazy rule if there's no other fault. If there are several, it's one through the first goal that's on any of them, in that same order, and it takes the shortest way around. Of ways that are equally short, the one by earlier needs is taken.
- In that order, the first goal past `max_goals` is at fault for being one too many, whatever else is wrong with it. `derive` reports a fault in any earlier goal instead. The one exception is under `max_goals: 0`, where my first goal's size, depth and variable are still judged before it's counted. So there a list of just `Show<?x>` gets two faults: the variable, and then one goal too many.
- The size limit applies to my own goals too.
- For a list, all of my goals are met before any of their needs, and a repeat isn't counted again. A goal that's missing, tied or has a variable has no needs, so nothing is searched below it.
- A list's faults come in this order: the goals that are missing, tied or have a variable, as they're met, and then the cycles. Steps that lead to each other with no lazy rule are one fault, at the first of them that was met. A blocked goal gets the first fault that it leads to, even if it's on a later one's cycle itself.
- A limit fails the whole call for a list. It gives the faults in the goals met earlier, then the limit's own, and no cycles.
- A list's steps are numbered breadth first from the goals that were derived, so blocked goals have no effect on positions, links or the build order.
- Two rules may have the same head. That's only a fault for a goal on which they tie.
- If several rules are faulty, a repeated name is reported before any other fault, and otherwise the least name in byte order. Of one rule's faults, its size comes first, and then its depth.
- The same name with different numbers of arguments is two different things. `List<>` isn't a term, and a variable can't have arguments.
- Tied rules are listed in the byte order of their names.
- The message for a passed limit shows five hops, and 80 bytes of each goal. The failure's own chain is whole.
- A variable that a message names is quoted as it would be in a term. The name of a faulty synonym, like a rule's, is never quoted. Quotes and backslashes count toward the 80 bytes of an abridged goal.
- A printed tree stops indenting after 40 levels, and gives the level as a number.
- Faults in synonyms come before those in rules, and the least name in byte order is reported, whatever its fault. Of one synonym's faults, a repeated name comes first, and then its size, its depth and a variable.
- A meaning, as I declare it, has the same limits on size and depth as a rule's term. Once its own synonyms are replaced it may be any size, and the limits apply to the rules and goals that use it.
- A synonym that leads back to itself is refused even if nothing uses it, and so is `Int` meaning `Int`.
- The synonym at fault is the one whose own meaning has the variable, or that's on the cycle, and not one that merely uses it. A way back through a synonym that has some other fault doesn't count as a cycle.
