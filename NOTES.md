# Notes

## Rules that must always hold
1. An edition has the alternatives that my selection names, and choices of the same name switch together.
2. A combination that breaks a rule never gets an edition or an answer, and one that breaks none is never lost. A rule stays in force until I lift it.
3. Rules never change what a remaining edition holds. Refactoring, or lifting a rule, keeps every edition as it was.
4. In whatever order I select, I get the same editions and open options, or am refused either way.
5. A fold's answer for a selection is what I'd get by folding that edition, and each edition is in the group of that answer and no other.
6. After a refactoring, some edition reaches each alternative with each option that it lists, and no choice has only equal alternatives.
7. A misspelled name or a forgotten option is refused, and never quietly drops my content.
8. The package doesn't go through every combination unless the choices or rules are badly tangled. A hundred dimensions with simple rules take a few seconds at most, in whatever order I list the rules, and whether I write a requirement as one rule or several.

## Other rules
### Trees
- A new tree stays as it was written, and `rules()` returns the rules as they were written, even those that name an option that's no longer open.
- A choice that no edition reaches may have no alternatives. Even where no edition reaches, names are checked, and an alternative at the root holds exactly one part.
- Two trees are equal if they have the same declared dimensions, rules and parts, and their picks alone allow the same options.
- An option that only a rule settled doesn't count as picked, so a refusal names that rule too, and lifting it reopens the others. A pick of mine counts even if a rule had already closed or settled its option.
- If several sets of rules would each explain a refusal, it may name any of them.

### Refactoring
- Alternatives are equal if they have the same parts, as written or once refactored. Pruning doesn't join those that only mean the same.
- A refactored choice lists its options and alternatives in the dimension's declared order.
- Pushing down shares the nodes that are repeated between sections, in place of the sections, where it estimates that they save more.
- A lifted tree is pruned afresh if the old one was ever selected or pruned, and pushed down if it ever was. Otherwise it's as it was written.

### Answers and groups
- Two `Answers` are equal if they have the same declared dimensions, the same editions and the same answer for each, whichever rules and picks led to those. They can't be a Map's key.
- A group's selections split the editions by dimensions in their declared order. If that takes more than 100, and it takes fewer to start with the dimensions that can make others irrelevant, they do that. Each lists its picks in the order of splitting.
- If `selections` reaches its limit, it returns the first selections in the declared order, which aren't the start of a group that was split in another.
- Under rules, a group leaves out each dimension that the ones it names make unnecessary, except for a pack that makes it shorter. If several sets of dimensions would do, it tries a few and names the shortest, even one that no choice uses.
- If leaving a dimension out would take exponential room, as with a model that rules tie to dozens of extras, the group splits by it last. If its diagram is too large to count selections in, it names the set with the fewest dimensions. Only in those cases can a group's form depend on the fold's order, or on rules that are unconnected to it.
