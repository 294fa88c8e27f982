# Reviews

## 2027-01-08, at 9c49a84
I found no wrong edition or answer, and no panic. Both bugs are about cost under simple rules. The rules' ticket (7255045) says that "a hundred dimensions with simple rules should take a few seconds at most".

### What I tried
All of it went through built callers that aren't committed.
- 12,000 random trees with repeated subtrees, up to 800 combinations and up to 7 rules, each through up to six selections, refactorings and lifts, against a model of my own. It agreed on editions, open options, refusals, reach, what's pushed down, and groups and their order.
- Empty and odd names, no dimensions, empty rules, optional answers, limits of 0 and 2^56, and lifting from a tree that was rebuilt from another's root.
- About 100 dimensions under some 20 shapes of rules, comparing times for some as the order of the rules or of the dimensions changed.
- 5,000 options, 5,000 dimensions, 5,000 rules, 1,000 near copies of a page, and trees that are 20,000 deep.

### Bug 1: `groups` spells out simple rules, and lists 1.4 million selections where 21 do
A pack is on just if its four extras are. No rule ties one pack to another, and no choice uses an extra.
```stet
import editions { Dimension, Rule, Selection, Tree, node, only, requires }

fn switches(name: Str, count: Size) -> List<Dimension> {
  List.filled_by(count, at => Dimension { name: "{name}{at}", options: ["no", "yes"] })
}

fn main() {
  (packs, extras) = (switches("pack", 20), switches("extra", 80))
  var rules = List<Rule>()
  for at, pack in packs {
    members: Selection = extras[4 * at..4 * at + 4].map(extra => (extra.name, "yes"))
    rules.push(requires("{pack.name} includes", [(pack.name, "yes")], members))
    rules.push(requires("{pack.name} applies", members, [(pack.name, "yes")]))
  }

  root = node<Text>("Car", packs.map(pack => only(pack.name, ["yes"], [node("Discount")])))
  tree = Tree(packs[..10] + extras + packs[10..], root, rules)
  answers = tree.fold(false, (before, label, inside) => before or inside or label == "Discount")
  Console.print("{answers.groups().map(group => group.selections.size)}")
}
```
- **Right:** about `[1, 20]`, at once. It prints that in 10 ms if the dimensions are `packs + extras` or `extras + packs`. README.md says that a group doesn't spell out the rules. NOTES.md lets a group name any set of dimensions that would do, but its rule 7 allows going through the combinations only if the rules are badly tangled.
- **Seen:** `[1048576, 349535]`, after 33 s and 6.8 GB. It shows with two packs too, declared on either side of their eight extras: "no discount" is four selections over extra4 to extra7, in place of `pack0=no, pack1=no`.

### Bug 2: a fold under a tree of 99 rules takes over a minute if they're listed in reverse
Declare s0 to s99 in that order, each with n and y. The root holds an `only` for each, with one node for y. For each i from 0 to 98, a rule says that s(i + 1)=y requires s(i / 4)=y, so each feature needs its parent. List the rules from i = 98 down to 0, and count the nodes with `fold`.
- **Right:** a few seconds at most. README.md gives 0.1 to 1.5 s for counting nodes under "a tree of 99", and doesn't say that the order of the rules matters. Listed from 0 up, these take 0.8 s and 27 MB.
- **Seen:** 65 s and 500 MB. Two shuffles of the list took 11 s and 19 s. With i / 6, it's 74 s in reverse and 1.7 s forward, and a fold to a yes or no takes 6.6 s in reverse, where README.md gives 50 ms.

### For the owner to decide
README.md or NOTES.md allows each of these, but they could hurt a user.
1. **Lifting a rule from a rebuilt tree can give the wrong content, with no warning.** Take `mini` from README.md's lamp, and rebuild it as one would after saving it: `Tree([region, model], mini.root, mini.rules()).select([("model", "mini")])`. That's `==` to `mini`. But once "uncertified" is lifted, its US edition holds V230, where `mini`'s holds V120. Should the first parts be readable, so that a tree can be saved whole?
2. **A rule stops `push_down` from sharing a section that's the same in each alternative.** Under "uncertified", `region<eu,uk: CE S | us: FCC S>`, where S is `Specs(model<mini: A | max: B>)`, is left with `Specs(region<eu,uk: model<mini: A | max: B> | us: B>)`. So B is stored twice, and Specs seems to vary by region. Without the rule, S comes out whole.
3. **Many untangled rules can be slow to build.** Take 100 components with 8 versions each, where component i + 1 is no newer than component i / 2. Those 693 rules take 60 s to build, or 1 s if each parent is declared between its two subtrees. README.md only gives a limit for random rules.
4. **`push_down` takes far more memory than a deep tree does.** A choice between two chains of 5,000 nodes that differ in the last takes 5 s and 3.9 GB. I stopped chains of 20,000 at 5 GB.

## 2027-01-08, second review, at 8dc7d6f
I found no wrong edition or answer, and no panic. Both bugs are about cost, and are numbered on from those above. The code hasn't changed since that review.

### What I tried
All of it went through programs that add the package with `stet add`, and aren't committed.
- Thirteen types as labels and as answers, among them Bool, Decimal, optionals, an empty record and the package's own `Part`. That importer also proves and releases.
- About 170 random ranges of 100 switches, under feature trees, models, bundles and three-way rules. Refusals named enough rules, and none that I could spare. Each group's selections that I sampled led only to its answer, and listed no pick without an edition.
- Two kinds of rules together, catalogs of up to 200 models, dimensions of thousands of options before and after refactoring, `==` on answers that were folded in different orders, and many tasks lifting from one tree.

### Bug 3: five trim levels beside 50 pairs make a fold take 7 minutes
Each extra needs its base, as in case 7 of the rules' ticket (7255045). Five more rules each say which parts a trim includes.
```stet
import editions { Dimension, Selection, Tree, node, only, requires }

fn switches(name: Str) -> List<Dimension> {
  List.filled_by(50, at => Dimension { name: "{name}{at}", options: ["no", "yes"] })
}

fn main() {
  parts = switches("base") + switches("extra")
  trim = Dimension { name: "trim", options: ["t3", "t4", "t5", "t6", "t7", "custom"] }
  var rules =
    List.filled_by(50, at => requires("pair {at}", [("extra{at}", "yes")], [("base{at}", "yes")]))
  for n in 3..=7 {
    var included: Selection = []
    for at in 0..100 by n { included.push((parts[at].name, "yes")) }
    rules.push(requires("t{n} includes", [("trim", "t{n}")], included))
  }

  root = node<Text>("Car", parts.map(part => only(part.name, ["yes"], [node(part.name)])))
  tree = Tree([trim] + parts, root, rules)
  Console.print("{tree.fold(0, (before, _, inside) => before + 1 + inside).distinct().size}")
}
```
- **Right:** 101, in a few seconds at most, as that ticket asks of simple rules. These 55 are far below README.md's limit, and aren't tangled, since picking a trim leaves 50 separate pairs. It takes 0.7 s if the same rules are written as one for each included part, and 0.6 s if each extra is declared next to its base.
- **Seen:** 101, after 425 s and 1.7 GB. A fold to a yes or no takes 15 s. Two trims can be enough: where each included a random third of the parts, I stopped two of three counts, at 45 s and 60 s. With five such trims, I stopped one `Tree` call at 45 s and 2 GB.

### Bug 4: selecting a language makes a flyer for 5,000 stores 60 times slower to fold
There are no rules. Declare store, with store0 to store4999, and language, with en and fr. The root holds `only("store", [store], [node(store)])` for each store, so each edition has two nodes. Select language=en, and count the nodes with `fold`.
- **Right:** the one answer 2, in about a second. Without the selection, the whole tree folds in 0.9 s and 3 MB. README.md warns of choices with thousands of alternatives, but these have two each.
- **Seen:** selecting takes 4 s and 1 GB, and the fold then takes 54 s. After `prune` in place of `select`, folding takes 59 s, and pruning again 63 s. With 3,000 stores that fold takes 12 s, and with 1,000 it takes 0.6 s.

### For the owner to decide
5. **Page breaks can stop `push_down` from sharing any chapter.** The eu and us alternatives have the same 20 chapters in the same order, each of 51 lines that differ in the last, and us has a notice in front. That goes from 2,082 nodes to 1,062. Put a `node("page break")` after the notice and each chapter, and 2,123 nodes only become 2,103. Pushing down again changes nothing. It needn't give the smallest tree, but here it shares only the breaks, in an ordinary manual.
6. **`==` on answers can take a gigabyte.** Count the nodes under a tree of 99 rules, as in bug 2 but with i / 2, once with the rules in order and once shuffled. Comparing the two rightly says that they're equal, after 4 s and with a peak of 1.1 GB. README.md gives no cost for `==`.
