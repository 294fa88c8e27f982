# editions
This package is for a manual, a product description or any other tree that varies by region, model or plan while most of it stays the same. You write one tree, with a named choice wherever its editions differ. You can then select an edition, move the choices down to where the editions really differ, or work out an answer such as a price for all of them, without expanding every combination.

Add it to a Stet program with `stet add DIR acme/editions`, where DIR is this folder and acme is any scope that you like. This program then prints the lines below it.

```stet
import acme/editions { Dimension, Part, Tree, choice, describe, node, only, otherwise, when }

fn main() {
  region = Dimension { name: "region", options: ["eu", "uk", "us"] }
  plan = Dimension { name: "plan", options: ["free", "pro"] }
  power: Part<Text> = choice("region", [
    when(["us"], [node("Power", [node("Use 120 V")])]),
    otherwise([node("Power", [node("Use 220 to 240 V")])]),
  ])
  app: Part<Text> = only("plan", ["pro"], [node("Pair the app")])
  manual = Tree([region, plan], node("Kettle", [power, app]))

  // Select some dimensions now, and the rest later.
  american = manual.select([("region", "us")])
  edition = american.edition([("plan", "free")])
  Console.print(edition.children[0].children[0].label)

  // Store "Power" once, with the choice below it.
  Console.print("{manual.node_count()} nodes become {manual.push_down().node_count()}")

  // Count the words of every edition.
  words = manual.fold(0, (before, label, inside) => before + label.words().count() + inside)
  for group in words.groups() {
    Console.print("{group.answer} words: {group.selections.map(describe).join("; ")}")
  }
}
```
```text
Use 120 V
6 nodes become 5
7 words: region=eu|uk, plan=free
10 words: region=eu|uk, plan=pro
5 words: region=us, plan=free
8 words: region=us, plan=pro
```
demo/main.stet is a longer example, which also has rules and prints a tree with its choices. Build it with `stet build demo/main.stet -o tmp/demo`.

## Building a tree
| Call | What it makes |
|-|-|
| `node(label, children)` | A node. A label can be of any type that can be a Map's key, including your own records and variants, but not floats. |
| `choice(dimension, alternatives)` | A choice point. In an edition, one alternative's parts take its place among its siblings. |
| `when(options, parts)` | The alternative for some options. It may have any number of parts. |
| `otherwise(parts)` | The last alternative, for the options that aren't listed. |
| `only(dimension, options, parts)` | A choice between some parts and nothing. |
| `forbid(name, a)` | The rule "never A", which forbids each combination that selection `a` allows. |
| `requires(name, a, b)` | The rule "A requires B", which forbids each that `a` allows and `b` doesn't. |
| `Tree(dimensions, root, rules)` | The tree. The rules may be left out. It fails with a `Problem` if a name is misspelled, two rules have one name, the rules leave no edition, an option has two alternatives, an edition has none, an `otherwise` isn't last, or a choice at the root has an alternative that isn't exactly one part. |

## Using it
A selection is a list of `(dimension, option)` picks. It leaves open the dimensions that it doesn't name, and naming one twice allows either option. Each further selection narrows the earlier ones. A full selection leaves exactly one edition, so it has to settle even a dimension that no choice uses.

| Call | What it returns |
|-|-|
| `tree.select(selection)` | The tree of the editions that the selection allows, pruned. |
| `tree.edition(full)` | One `Edition`, which has a `label` and `children`. |
| `tree.prune()` | The tree without unreachable alternatives, or choices whose alternatives are all equal. |
| `tree.push_down()` | The pruned tree, with what the alternatives have in common moved out of each choice, even if page breaks or other equal nodes are repeated between their sections. It isn't always the smallest possible tree. |
| `tree.lift(name)` | The tree without the rule of that name. |
| `tree.root`, `tree.dimensions()`, `tree.rules()`, `tree.node_count()` | Its parts, the options that are still open, its rules, and how many nodes it stores. |
| `tree.fold(empty, step)` | `Answers`, which has what `edition.fold(empty, step)` returns for each edition. |
| `answers.groups()` | Each distinct answer, with the selections that lead to it. They come in the order of their first editions, going by the declared order of dimensions and options. |
| `answers.at(full)`, `answers.select(selection)` | One edition's answer, or the answers of some. |
| `answers.distinct()`, `answers.selections(answer, limit)` | Just the answers, or up to `limit` selections for one. |

A fold calls `step(before, label, inside)` for each node. `before` is the answer of the node's previous sibling, and `inside` is that of its last child. Each is `empty` if there's no such node. An answer has to be a type that can be a Map's key.

## Rules
The editions are the combinations that no rule forbids. Rules stay in force through selecting, refactoring and folding, until you lift one.

```stet
import acme/editions { Dimension, Tree, describe, forbid, node, only, requires }

fn main() {
  region = Dimension { name: "region", options: ["eu", "uk", "us"] }
  model = Dimension { name: "model", options: ["mini", "max"] }
  plan = Dimension { name: "plan", options: ["free", "pro"] }
  root = node<Text>("Kettle", [only("plan", ["pro"], [node("App")])])
  manual = Tree([region, model, plan], root, [
    forbid("uncertified", [("region", "us"), ("model", "mini")]),
    requires("needs-wifi", [("plan", "pro")], [("model", "max")]),
  ])

  // One pick can settle other dimensions.
  mini = manual.select([("model", "mini")])
  Console.print(mini.dimensions().map(each => each.options.join("|")).join(", "))
  _ = mini.select([("region", "us")]) catch problem { Console.print("{problem}") }

  // A group doesn't spell out the rules.
  for group in manual.fold(0, (before, _, inside) => before + 1 + inside).groups() {
    Console.print("{group.answer}: {group.selections.map(describe).join("; ")}")
  }
}
```
```text
eu|uk, mini, free
no edition is left by these rules: uncertified
1: plan=free
2: plan=pro
```
- An option is open just if some remaining edition has it.
- A choice only has to cover the options that some edition brings to it, and a refactored one lists no others.
- If the rules leave no edition, the `Problem` is `:forbidden(names)`. Those rules together forbid all that's been picked so far, with none to spare, and come in the order written. Picks that contradict each other without any rule are `:ruled_out(dimension)`.
- A fold only goes through editions. A group's selections are read under the rules, so they may span forbidden combinations. Each allows an edition, and lists no option that none of its editions has.
- If a pack is on just when all its extras are, a group names the pack in their place where that's shorter, wherever they're declared. It needn't name a pack that doesn't settle the answer alone, and it isn't always the shortest possible group.

## Lifting a rule
`tree.lift(name)` returns a new tree without one rule. The old tree, and answers that were folded from it, stay as they were.

```stet
import acme/editions { Dimension, Tree, choice, forbid, node, when }

fn main() {
  region = Dimension { name: "region", options: ["eu", "uk", "us"] }
  model = Dimension { name: "model", options: ["mini", "max"] }
  power = choice<Text>("region", [when(["eu", "uk"], [node("V230")]), when(["us"], [node("V120")])])
  uncertified = forbid("uncertified", [("region", "us"), ("model", "mini")])
  mini = Tree([region, model], node("Lamp", [power]), [uncertified]).select([("model", "mini")])

  certified = mini.lift("uncertified")
  for tree in [mini, certified] {
    Console.print(tree.dimensions().map(each => each.options.join("|")).join(", "))
  }

  Console.print(certified.edition([("region", "us")]).children[0].label)
  _ = certified.lift("uncertified") catch problem { Console.print("{problem}") }
}
```
```text
eu|uk, mini
eu|uk|us, mini
V120
there is no rule named uncertified
```
- What you picked stays picked, and the other rules stay in force. Options that only this rule had closed are open again.
- A new edition holds what was written for it when the tree was built, even if selecting or refactoring has dropped that since, as with V120 here. The new tree is pruned or pushed down if the old one was.
- If the tree has no such rule, the `Problem` is `:unknown_rule(name)`.
- If a choice as it was written has no alternative for a new edition, it's `:missing_alternative(dimension, option)`. Add that alternative where the tree is built, or first select editions that don't need it.

**To keep a tree for later, save the parts that you first wrote, and not the `root` of a selected or refactored tree.** A tree that's rebuilt from such a root can hold the wrong content once a rule is lifted, and nothing warns you. Here `mini.root` is just `Lamp(V230)`. If you build a tree from that, with the same dimensions and rule, and select the mini again, it's `==` to `mini`. But once you lift "uncertified", its US edition holds V230 in place of V120.

A tree can't be a Map's key, and one that was built with rules can't be a `const`.

## What it costs
Selecting and refactoring depend on the size of the tree, and not on the number of editions. `push_down` usually takes about 0.2 s for 100,000 nodes. In a fold, editions that agree so far share their work, so counting the nodes of 2^100 editions of a 52,000-node manual takes about 4 s. With a hundred optional parts under simple rules, such as pairs, trees of features, trims or packs, that takes a few seconds at most.

These are the limits. Past one, a call doesn't give up, but takes more time and memory.

| Limit | For example | What you can do |
|-|-|-|
| Refactoring copies what's deeply nested, so its cost grows with the square of the depth. | Pushing down a choice between two chains of 5,000 nested nodes, which differ only in the last, takes 8 to 10 s and 3.9 GB. For 300 versions of a page that each add a line, it takes 2 s and 900 MB. | Write each choice close to where the editions differ. |
| A refactored choice lists every option, and has no `otherwise`. | A flyer with an `only` for each of 5,000 stores takes 2 to 3 s and 1 GB each time that you prune it or select a language. | Select some stores first, or fold the tree as it was written and select from its answers. |
| A fold stores every different answer. | 10,000 alternatives that all differ take 7 s, and their groups take 1.5 GB. | Select first, or fold single editions. |
| Tangled choices make a fold exponential. | With half of all the pairs among 24 switches nested, it takes about 1 s, and among 30 about 25 s. | Select some dimensions first, or declare each near those that it interacts with. |
| Tangled rules do that too, and at last slow every call. | With 100 dimensions, counting nodes takes 1 s under 100 rules between random pairs, up to 25 s under 125, and up to minutes under 150. It takes 10 s if each part is forbidden with two options from three shared dimensions. | Select before you fold. If even building is slow, build a tree for each model or region. |
| A group that dozens of dimensions decide can be too long to list. | A count of 100 optional parts is one. Under rules, even its first 200 selections can take minutes. | Use `distinct`, `at`, or `selections` with a small limit. |

Lifting a rule costs about as much as building the tree and refactoring it once. For that, a tree with rules and all the trees made from it share one copy of its first parts.

## What's proved
- An edition has the alternatives that its selection names, so choices of the same name switch together.
- `prune` and `push_down` never change or lose an edition, and `select` doesn't change those that it keeps.
- After any of those three, each choice has two or more alternatives, and no two have the same parts. Without rules, some edition reaches each alternative.
- Two selections are accepted in both orders or in neither, and then leave the same options and editions.
- A fold's answer for a full selection is what folding that edition gives. Folding and then selecting agrees with selecting and then folding.
- In `groups`, each edition is allowed by exactly one selection, which is in the group of its own answer. `distinct` has every edition's answer once. `selections` allows only editions with the given answer, none twice, and all of them if it stops short of its limit.
- A combination that breaks a rule gets no edition and no answer. One that breaks none gets both, and its edition is what it would be without rules.
- After `lift`, the editions are just those that the earlier picks and the other rules allow, and each holds what `Tree` was given for it. A name that no rule has is refused.
- `Tree` refuses each mistake that's listed for it above. It accepts a tree without them if its dimensions are valid and each choice covers its whole dimension.
- `select` accepts a selection just if it's spelled right and leaves an edition, and `edition` and `at` just if it's spelled right and leaves exactly one.

The laws are in proved.stet, editions.stet and core/answers.stet. They're proved for Text labels, and for Int answers with any step that doesn't panic. They cover the calls that return, and say nothing about time or memory.

A few facts are checked on every call, which would panic if one were false. For example, when rules leave an option open, the package checks the edition that it found for it.

## What's only tested
These are tested by examples, and most also against a model that expands every combination of random trees and rules.
- `Tree` accepts a choice that covers only the options that some edition brings to it.
- A refusal names the right mistake, or enough rules with none to spare.
- Under rules, some edition reaches each alternative of a refactored tree with each option that it lists.
- `push_down` finds what alternatives have in common, even with page breaks between their sections.
- `lift` accepts a rule of the tree just if the choices as written cover the new editions. It reopens the right options, even for the last rule, and refactors the new tree like the old.
- A fold only gives `step` arguments that some edition would. Every answer belongs to an edition, and they come in order.
- Groups are as short as this page and NOTES.md describe, and each of their picks has an edition.
- `==` compares trees and answers as NOTES.md describes.
- The calls end without a panic, and cope with large trees, many dimensions and many simple rules.
- A program that imports the package passes its own proofs, even if its fold step can panic. The gate leaves that slow test out, so run `sh slow/importer.sh` from this folder.
