# Notes

## Open questions
- **How far does "without expanding every combination" go for a fold?** No method can keep rule 7 for every fold, since nested choices can spell out any Boolean formula. Here a fold tries the declared order of dimensions and up to four that follow the tree, and is slow if none suits it. `groups` tries two, and can run out of memory if neither gives a short list. Neither has a limit at which it gives up. The alternative is to fail at a limit that the caller sets.
- **Are alternatives "equal" if they give the same editions through different choices?** Here they have to have the same parts, as written or once refactored. So a choice between "x if pro and then max" and "x if max and then pro" stays, though it makes no difference. Removing every such choice could take exponential time.
- **Does pushing down have to store shared content just once?** Here what only some alternatives have may be stored several times, and neighboring choices aren't merged. If 30 countries each lack a tenth of 200 lines, 5,400 nodes become about 970. It could be 201, with a choice around nearly every line.
- **May an alternative be empty, or hold several nodes?** SPEC.md doesn't say. Here it may, and its nodes join the parent's children. Otherwise a chapter with n optional sections would need 2^n copies. At the root each alternative holds exactly one, so an edition is always one tree.
- **Is a choice between equal alternatives removed as the tree is built?** Here a new tree stays as it was written. Selecting, pruning and pushing down each remove such choices.

## Rules that must always hold
1. An edition has the alternatives that my selection names, and choices of the same name switch together.
2. Refactoring never changes any of my editions.
3. I get the same edition in whatever order I select the dimensions.
4. A fold's answer for a selection is what I'd get by folding that edition, and each selection is in the group of that answer and no other.
5. After a refactoring, no alternative is out of reach, and no choice has only equal alternatives.
6. A misspelled name or a forgotten option is refused, and never quietly drops my content.
7. Having many dimensions doesn't make the package go through every combination.

## Other rules
- Selections intersect. A later one is refused only if it's misspelled, or would leave a dimension with no option.
- A full selection has to name even a dimension that no choice uses, unless that has only one option left.
- A nested choice only has to cover the options that can reach it. If nothing does, it may even have no alternatives, but its names are still checked.
- A refactored choice has no `otherwise`. It lists its options and alternatives in the dimension's declared order.
- Groups come in the order of their first editions, going by the declared order of dimensions and options.
- A group's selections split the editions by dimensions in their declared order. If that takes more than 100, and it takes fewer to start with the dimensions that can make others irrelevant, they do that. Each lists its picks in the order of splitting.
- `selections` returns the whole group if it stops short of its limit. Otherwise it returns the first selections in the declared order, which aren't the start of a group that was split in another.
- Two `Answers` are equal if they have the same dimensions, both as declared and as still open, and the same answer for each edition. They can't be a Map's key.
