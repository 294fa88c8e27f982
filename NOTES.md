# Notes

## Open questions
- **Should sections be shared even if that makes the tree larger?** Repeated nodes can outweigh the sections between them, as when a few short ones are many page breaks apart. Here `push_down` shares whichever it estimates will save more nodes.
- **Must a group name a pack where it also needs that pack's extras?** Here it only does if the pack alone settles the answer. So if packs decide the answer in one region, and their extras in another, both regions list the extras.

## Rules that must always hold
1. An edition has the alternatives that my selection names, and choices of the same name switch together.
2. Rules never change what a remaining edition holds, and neither does refactoring.
3. In whatever order I select, I get the same editions and open options, or am refused either way.
4. A fold's answer for a selection is what I'd get by folding that edition, and each edition is in the group of that answer and no other.
5. After a refactoring, some edition reaches each alternative with each option that it lists, and no choice has only equal alternatives.
6. A misspelled name or a forgotten option is refused, and never quietly drops my content.
7. Having many dimensions doesn't make the package go through every combination, unless its choices or rules are badly tangled.
8. A combination that breaks a rule never gets an edition or an answer, and one that breaks none is never lost.
9. Every edition that I had before lifting a rule is still there afterwards, and holds the same.
10. The rules that I didn't lift stay in force.
11. A hundred dimensions with simple rules take a few seconds at most, in whatever order I list the rules, and whether I write a requirement as one rule or several.

## Other rules
- Selections intersect. A later one is refused only if it's misspelled, or would leave no edition.
- A refusal names rules only if the picks so far don't contradict each other. An option that a rule settled doesn't count as picked, so that rule is named too.
- If several sets of rules would each explain a refusal, it may name any of them.
- A full selection has to name even a dimension that no choice uses, unless the picks and the rules leave it only one option.
- A choice only has to cover the options that some edition brings to it. If none does, it may even have no alternatives, but its names are still checked.
- A new tree stays as it was written. An alternative may hold any number of parts, but one at the root holds exactly one, even if no edition reaches it.
- Alternatives are equal if they have the same parts, as written or once refactored. Those that only mean the same aren't joined.
- `rules()` returns the rules as they were written, even those that name an option that's no longer open.
- Lifting a rule keeps my picks, even one of an option that the rule had closed or settled. An option that only a rule settled was never picked.
- A lifted tree is as it was written, unless the old one had been selected, pruned or pushed down. Then it's pruned afresh, and pushed down if the old one ever was.
- A refactored choice has no `otherwise`. It lists its options and alternatives in the dimension's declared order.
- Groups come in the order of their first editions, going by the declared order of dimensions and options.
- A group's selections split the editions by dimensions in their declared order. If that takes more than 100, and it takes fewer to start with the dimensions that can make others irrelevant, they do that. Each lists its picks in the order of splitting.
- Under rules, a group leaves out each dimension that the ones it names make unnecessary, except for a pack that makes it shorter. If several sets of dimensions would do, it tries a few and names the shortest, even one that no choice uses.
- If leaving a dimension out would take exponential room, as with a model that rules tie to dozens of extras, the group splits by it last. If its diagram is too large to count selections in, it names the set with the fewest dimensions. Only in those cases can a group's form depend on the fold's order, or on rules that are unconnected to it.
- `selections` returns the whole group if it stops short of its limit. Otherwise it returns the first selections in the declared order, which aren't the start of a group that was split in another.
- Two `Answers` are equal if they have the same declared dimensions, the same editions and the same answer for each, whichever rules and picks led to those. They can't be a Map's key.
- Two trees are equal if they have the same declared dimensions, rules and parts, and their picks alone allow the same options. What was pruned from them doesn't count, so they may differ once a rule is lifted.
