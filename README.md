# editions
Holds all the editions of a tree in one value with named choice points, and selects, folds and refactors them without expanding every combination. It suits a manual or a product description that varies by region, model and plan while most of it stays the same.

Add it to a Stet program with `stet add DIR acme/editions`, where DIR is this folder and acme is any scope that you like.

```stet
import acme/editions { Dimension, Part, Tree, choice, describe, node, only, otherwise, when }

fn main() {
  region = Dimension { name: "region", options: ["eu", "uk", "us"] }
  plan = Dimension { name: "plan", options: ["free", "pro"] }
  power: Part<Text> = choice("region", [
    when(["us"], [node("Power", [node("Use 120 V")])]),
    otherwise([node("Power", [node("Use 220 to 240 V")])]),
  ])
  app: Part<Text> = only("plan", ["pro"], [node("Pair the app")])
  manual = Tree([region, plan], node("Kettle", [power, app]))

  // Select some dimensions now, and the rest later.
  american = manual.select([("region", "us")])
  edition = american.edition([("plan", "free")])
  Console.print(edition.children[0].children[0].label)

  // Store "Power" once, with the choice below it.
  Console.print("{manual.node_count()} nodes become {manual.push_down().node_count()}")

  // Count the words of every edition.
  words = manual.fold(0, (before, label, inside) => before + label.words().count() + inside)
  for group in words.groups() {
    Console.print("{group.answer} words: {group.selections.map(describe).join("; ")}")
  }
}
```
```text
Use 120 V
6 nodes become 5
7 words: region=eu|uk, plan=free
10 words: region=eu|uk, plan=pro
5 words: region=us, plan=free
8 words: region=us, plan=pro
```
demo/main.stet is a longer example, which also has rules and prints a tree with its choices. Build it with `stet build demo/main.stet -o tmp/demo`.

## Building a tree
| Call | What it makes |
|-|-|
| `node(label, children)` | A node. A label can be of any type that can be a Map's key, including your own records and variants, but not floats. |
| `choice(dimension, alternatives)` | A choice point. In an edition, one alternative's parts take its place among its siblings. |
| `when(options, parts)` | The alternative for some options. It may have any number of parts. |
| `otherwise(parts)` | The last alternative, for the options that aren't listed. |
| `only(dimension, options, parts)` | A choice between some parts and nothing. |
| `forbid(name, a)` | The rule "never A", which forbids each combination that selection `a` allows. |
| `requires(name, a, b)` | The rule "A requires B", which forbids each that `a` allows and `b` doesn't. |
| `Tree(dimensions, root, rules)` | The tree. The rules may be left out. It fails with a `Problem` if a name is misspelled, two rules have one name, the rules leave no edition, an option has two alternatives, an edition has none, or a choice at the root has an alternative that isn't exactly one part. |

## Using it
A selection is a list of `(dimension, option)` picks. It leaves open the dimensions that it doesn't name, and naming one twice allows either option. Each further selection narrows the earlier ones. A full selection leaves exactly one edition, so it has to settle even a dimension that no choice uses.

| Call | What it returns |
|-|-|
| `tree.select(selection)` | The tree of the editions that the selection allows, pruned. |
| `tree.edition(full)` | One `Edition`, which has a `label` and `children`. |
| `tree.prune()` | The tree without unreachable alternatives, or choices whose alternatives are all equal. |
| `tree.push_down()` | The pruned tree, with what the alternatives have in common moved out of each choice, even if page breaks or other equal nodes are repeated between their sections. It isn't always the smallest possible tree. |
| `tree.lift(name)` | The tree without the rule of that name. |
| `tree.root`, `tree.dimensions()`, `tree.rules()`, `tree.node_count()` | Its parts, the options that are still open, its rules, and how many nodes it stores. |
| `tree.fold(empty, step)` | `Answers`, which has what `edition.fold(empty, step)` returns for each edition. |
| `answers.groups()` | Each distinct answer, with the selections that lead to it. They come in the order of their first editions, going by the declared order of dimensions and options. |
| `answers.at(full)`, `answers.select(selection)` | One edition's answer, or the answers of some. |
| `answers.distinct()`, `answers.selections(answer, limit)` | Just the answers, or up to `limit` selections for one. |

A fold calls `step(before, label, inside)` for each node. `before` is the answer of the node's previous sibling, and `inside` is that of its last child. Each is `empty` if there's no such node. An answer has to be a type that can be a Map's key.

## Rules
The editions are the combinations that no rule forbids. Rules stay in force through selecting, refactoring and folding, until you lift one.

```stet
import acme/editions { Dimension, Tree, describe, forbid, node, only, requires }

fn main() {
  region = Dimension { name: "region", options: ["eu", "uk", "us"] }
  model = Dimension { name: "model", options: ["mini", "max"] }
  plan = Dimension { name: "plan", options: ["free", "pro"] }
  root = node<Text>("Kettle", [only("plan", ["pro"], [node("App")])])
  manual = Tree([region, model, plan], root, [
    forbid("uncertified", [("region", "us"), ("model", "mini")]),
    requires("needs-wifi", [("plan", "pro")], [("model", "max")]),
  ])

  // One pick can settle other dimensions.
  mini = manual.select([("model", "mini")])
  Console.print(mini.dimensions().map(each => each.options.join("|")).join(", "))
  _ = mini.select([("region", "us")]) catch problem { Console.print("{problem}") }

  // A group doesn't spell out the rules.
  for group in manual.fold(0, (before, _, inside) => before + 1 + inside).groups() {
    Console.print("{group.answer}: {group.selections.map(describe).join("; ")}")
  }
}
```
```text
eu|uk, mini, free
no edition is left by these rules: uncertified
1: plan=free
2: plan=pro
```
- An option is open just if some remaining edition has it.
- A choice only has to cover the options that some edition brings to it, and a refactored one lists no others.
- If the rules leave no edition, the `Problem` is `:forbidden(names)`. Those rules together forbid all that's been picked so far, with none to spare, and come in the order written. Picks that contradict each other without any rule are `:ruled_out(dimension)`.
- A fold only goes through editions. A group's selections are read under the rules, so they may span forbidden combinations. Each allows an edition, and lists no option that none of its editions has.
- If a pack is on just when all its extras are, a group names the pack in their place where that's shorter, wherever they're declared. It needn't name a pack that doesn't settle the answer alone, and it isn't always the shortest possible group.

## Lifting a rule
`tree.lift(name)` returns a new tree without one rule. The old tree, and answers that were folded from it, stay as they were.

```stet
import acme/editions { Dimension, Tree, choice, forbid, node, when }

fn main() {
  region = Dimension { name: "region", options: ["eu", "uk", "us"] }
  model = Dimension { name: "model", options: ["mini", "max"] }
  power = choice<Text>("region", [when(["eu", "uk"], [node("V230")]), when(["us"], [node("V120")])])
  uncertified = forbid("uncertified", [("region", "us"), ("model", "mini")])
  mini = Tree([region, model], node("Lamp", [power]), [uncertified]).select([("model", "mini")])

  certified = mini.lift("uncertified")
  for tree in [mini, certified] {
    Console.print(tree.dimensions().map(each => each.options.join("|")).join(", "))
  }

  Console.print(certified.edition([("region", "us")]).children[0].label)
  _ = certified.lift("uncertified") catch problem { Console.print("{problem}") }
}
```
```text
eu|uk, mini
eu|uk|us, mini
V120
there is no rule named uncertified
```
- What you picked stays picked, and the other rules stay in force. Options that only this rule had closed are open again.
- A new edition holds what was written for it when the tree was built, even if selecting or refactoring has dropped that since, as with V120 here. The new tree is pruned or pushed down if the old one was.
- If the tree has no such rule, the `Problem` is `:unknown_rule(name)`.
- If a choice as it was written has no alternative for a new edition, it's `:missing_alternative(dimension, option)`. Add that alternative where the tree is built, or first select editions that don't need it.

So a tree with rules keeps its first parts out of sight. `==` ignores those, and a tree that you build from another's `root` doesn't have them. A tree can't be a Map's key, and one that was built with rules can't be a `const`.

## What it costs
Selecting and refactoring depend on the size of the tree, and not on the number of editions. `push_down` usually takes about 0.2 s for 100,000 nodes. But a refactoring holds a copy of a node for each choice around it, and `push_down` for each time that it moves or splits a choice above it. So 1,000 nested choices take 200 MB, and 300 versions of a page that each add a line take 2 s and 900 MB. Page breaks, or other parts that an alternative repeats, can double the time that `push_down` takes.

A refactored choice has no `otherwise`, and takes about 40 bytes for each option that it lists, or more if their names are long. So a flyer with an `only` for each of 5,000 stores grows from a few MB to 1 GB once it's pruned or a language is selected, and each further tree that you make from that takes another 1 GB. Selecting takes 2 to 3 s, and folding then takes 1.5 s in place of 0.6 s. If memory is short, select some stores first, or fold the tree as it was written and select from its answers.

A fold keeps its answers in a decision diagram, so editions that agree so far share their work. Counting the nodes of 2^100 editions of a 52,000-node manual takes about 4 s. But a fold that gives every edition a different answer has to store them all. The cost also grows with the square of a choice's alternatives: 10,000 that all differ take 7 s to fold, and their groups take 1.5 GB.

A group's selections split the editions by dimensions in their declared order. If that takes more than 100, it also tries starting with the dimensions that can make others irrelevant, and keeps the shorter list. So 200 models with an extra each take 200 selections for a price, wherever the model is declared. Where that search finds little, it can make `groups` several times slower. And if dozens of dimensions all affect an answer at once, its group can be too long to list in any order, so use `distinct` and `selections` in place of `groups`.

The diagram's size also depends on the order in which it asks about dimensions. A fold starts with the declared order. If that blows up, it tries up to four others, or a few more under rules, which keep nested and neighboring choices together or start with the most used dimensions. So 200 nested pairs fold in about 50 ms even if each pair is declared far apart. The fold's order never shows in the results, except that under badly tangled rules it can change how a group is split.

A fold can still take exponential time if the dimensions that decide its answer are too tangled for all of those orders. With half of all the pairs among 24 switches nested, one takes about 1 s, and among 30 about 25 s. The orders are guesses, so they can also miss a good one that exists. In either case `select` some dimensions first. If you know an order that puts dimensions near those that they interact with, declare them in it.

Rules are kept in a decision diagram too, in the best of up to five orders, and the other costs grow with its size. Those orders don't depend on how you list the rules, or on whether "A requires B, C and D" is one rule or three. The times below are for about 100 dimensions with an optional part each.

| Rules | Building | Folding to a yes or no | Counting nodes |
|-|-|-|-|
| 50 pairs, a chain of 99, a tree of 99, or 20 packs of four extras | 10 ms | 20 ms | 0.1 to 0.3 s |
| 50 pairs, and five trims that each include a third of the parts | 10 ms | 30 ms | 0.4 s |
| The same with 20 trims | 10 ms | 0.1 s | 1.5 s |
| Each part needs one of some of 20 models | 10 ms | 50 ms | 0.6 s |
| 100 between random pairs | 20 ms | 0.1 s | 1 s |
| Each part is forbidden with two options from three dimensions of six | 10 ms | 50 ms | 10 s |
| 125 between random pairs | 0.2 s | up to 1 s | up to 25 s |
| 150 between random pairs | up to seconds | up to 7 s | 1 s to minutes |

So the limit is 125 to 150 rules that tie 100 dimensions together at random, and rules that forbid two parts together reach it first. Past that, even building can take exponential time and memory, and nothing gives up. In every row, selecting and refactoring take under 0.3 s. A fold passes over the rules' diagram for each node, so 50 pairs make the 52,000-node manual take 12 s. Listing a group that dozens of dimensions decide is slower still: for a count with the 20 models, `selections` takes up to 3 s with a limit of 50 and 25 s with one of 200, and with the three dimensions of six, up to 30 s and minutes.

Where rules let one dimension stand in for others, each group searches for the shortest ones to name. That takes 2 to 10 ms for each group under 20 separate packs, and up to 0.1 s if they overlap or have other rules. The search doesn't always find the shortest. If an answer depends on the extras themselves, and a pack alone doesn't settle it, the group lists those extras and can be too long for `groups`.

Lifting a rule costs about as much as building the tree without it, and refactoring that once. A tree that's built with rules holds a second copy of its parts, which all the trees made from it share, so even a small selection keeps that copy in memory.

## What's proved
- A combination that breaks a rule gets no edition and no answer. One that breaks none gets both, and its edition is what it would be without rules.
- After `lift`, every edition is still there and holds the same. The editions are just the combinations that the earlier picks and the other rules allow, and each is read from the tree as it was first written. The other rules read back in their order.
- `lift` refuses a name that no rule has, and gives that name. If a choice has no alternative for a new edition, `lift` refuses that too, but this is only tested once the tree has been selected, pruned or pushed down. That it accepts all other lifts is only tested.
- `Tree` refuses a misspelled rule, two rules of one name, and rules that leave no edition.
- `Tree` refuses a misspelled name or a repeated option anywhere in a tree, an `otherwise` that isn't last, and a root that isn't one part. It also refuses a tree in which some edition reaches a choice that has no alternative for it. It accepts a tree without those mistakes if its dimensions and rules are valid and each choice covers its whole dimension.
- `edition` and `at` accept a selection just if it's spelled right and leaves exactly one edition. `select` accepts one just if it's spelled right and leaves any.
- An option is open just if some remaining edition has it. The package searches for such an edition, and checks the one that it finds on every call. For the tree that lifting the last rule returns, this is only tested.
- An edition has the alternatives that its selection names, so choices of the same name switch together. Each of those alternatives lists the selected option, or is the `otherwise` of a choice that doesn't list it. That holds for a new tree and for a refactored one.
- `prune` and `push_down` never change or lose the edition for any full selection, and `select` doesn't change those that it keeps.
- Two selections are accepted in both orders or in neither, and then leave the same options open and lead to the same editions.
- A fold's answer for a full selection is what folding that one edition gives. Folding and then selecting gives the answer that selecting and then folding does.
- In `groups`, each edition is allowed by exactly one selection, which is in the group of its own answer. `distinct` has every edition's answer, once. `selections` allows only editions with the given answer, none of them twice, and all of them if it stops short of its limit.
- After `select`, `prune` or `push_down`, every choice has two or more alternatives, and no two of them have the same parts. Each alternative lists at least one option, and only those that are still open and that the alternatives around it allow. So without rules, some edition reaches each alternative. With rules, that's only tested.

proved.stet and the claims in editions.stet and core/answers.stet have the laws. core/meaning.stet defines what a tree means, core/rule.stet what a rule forbids, core/validity.stet what a mistake is, and core/reach.stet what's in reach. The proofs are checked for Text labels, and for Int answers with any step that doesn't panic. They cover the calls that return, and say nothing about time or memory.

These are only tested, by examples and mostly also against a model that expands every combination of random trees, dimensions and rules:
- Every answer in `distinct` and `groups` belongs to some edition, and they come in the order of their first editions. A selection leaves out dimensions that have no bearing.
- Under rules, each of a group's selections allows an edition, and each of its picks has one. A sole answer's group is "every edition", and rules between other dimensions change no group.
- With random packs, declared in any order, no group is longer than naming the packs would make it.
- The rules' diagram stays small under simple rules, in any order and whether requirements are joined or apart.
- Under rules, some edition reaches each alternative of a refactored tree with each option that it lists.
- A refusal names enough rules and none to spare, and names none if the picks contradict each other.
- `lift` accepts a rule of the tree just if the choices as written cover the new editions. Options reopen in their declared order, the new tree is refactored like the old, and no later refusal names the lifted rule.
- Without rules, a group is never longer than in the declared order, and `selections` gives its start unless it was shortened.
- A fold only calls `step` with arguments that folding some edition would give it.
- `==` on `Answers` says whether they have the same editions with the same answers, and on trees, whether they have the same dimensions, rules, picks and parts.
- `push_down` moves out a node that all of a choice's alternatives have, and two alternatives share as much beside an unrelated one as they do alone. Nodes that are repeated between sections don't stop it from sharing those, unless sharing the repeated nodes should save more.
- A choice that covers only the options that some edition brings to it is accepted. A refusal names the right mistake.
- The calls end without a panic, and cope with large trees and many dimensions. A few facts about the package's own data are checked on every call, such as that an edition has one root, and it would panic if one were false.
- A program that imports the package passes its own proofs, even if its fold step can panic. That takes over a minute, so the gate leaves it out: run `sh slow/importer.sh` from this folder.
