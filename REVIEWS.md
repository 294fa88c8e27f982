# Reviews

## 2027-01-08, at 9c49a84
I found no wrong edition or answer, and no panic. Both bugs are about cost under simple rules. The rules' ticket (7255045) says that "a hundred dimensions with simple rules should take a few seconds at most".

### What I tried
All of it went through built callers that aren't committed.
- 12,000 random trees with repeated subtrees, up to 800 combinations and up to 7 rules, each through up to six selections, refactorings and lifts, against a model of my own. It agreed on editions, open options, refusals, reach, what's pushed down, and groups and their order.
- Empty and odd names, no dimensions, empty rules, optional answers, limits of 0 and 2^56, and lifting from a tree that was rebuilt from another's root.
- About 100 dimensions under some 20 shapes of rules, comparing times for some as the order of the rules or of the dimensions changed.
- 5,000 options, 5,000 dimensions, 5,000 rules, 1,000 near copies of a page, and trees that are 20,000 deep.

### Bug 1: `groups` spells out simple rules, and lists 1.4 million selections where 21 do
A pack is on just if its four extras are. No rule ties one pack to another, and no choice uses an extra.
```stet
import editions { Dimension, Rule, Selection, Tree, node, only, requires }

fn switches(name: Str, count: Size) -> List<Dimension> {
  List.filled_by(count, at => Dimension { name: "{name}{at}", options: ["no", "yes"] })
}

fn main() {
  (packs, extras) = (switches("pack", 20), switches("extra", 80))
  var rules = List<Rule>()
  for at, pack in packs {
    members: Selection = extras[4 * at..4 * at + 4].map(extra => (extra.name, "yes"))
    rules.push(requires("{pack.name} includes", [(pack.name, "yes")], members))
    rules.push(requires("{pack.name} applies", members, [(pack.name, "yes")]))
  }

  root = node<Text>("Car", packs.map(pack => only(pack.name, ["yes"], [node("Discount")])))
  tree = Tree(packs[..10] + extras + packs[10..], root, rules)
  answers = tree.fold(false, (before, label, inside) => before or inside or label == "Discount")
  Console.print("{answers.groups().map(group => group.selections.size)}")
}
```
- **Right:** about `[1, 20]`, at once. It prints that in 10 ms if the dimensions are `packs + extras` or `extras + packs`. README.md says that a group doesn't spell out the rules. NOTES.md lets a group name any set of dimensions that would do, but its rule 7 allows going through the combinations only if the rules are badly tangled.
- **Seen:** `[1048576, 349535]`, after 33 s and 6.8 GB. It shows with two packs too, declared on either side of their eight extras: "no discount" is four selections over extra4 to extra7, in place of `pack0=no, pack1=no`.

### Bug 2: a fold under a tree of 99 rules takes over a minute if they're listed in reverse
Declare s0 to s99 in that order, each with n and y. The root holds an `only` for each, with one node for y. For each i from 0 to 98, a rule says that s(i + 1)=y requires s(i / 4)=y, so each feature needs its parent. List the rules from i = 98 down to 0, and count the nodes with `fold`.
- **Right:** a few seconds at most. README.md gives 0.1 to 1.5 s for counting nodes under "a tree of 99", and doesn't say that the order of the rules matters. Listed from 0 up, these take 0.8 s and 27 MB.
- **Seen:** 65 s and 500 MB. Two shuffles of the list took 11 s and 19 s. With i / 6, it's 74 s in reverse and 1.7 s forward, and a fold to a yes or no takes 6.6 s in reverse, where README.md gives 50 ms.

### For the owner to decide
README.md or NOTES.md allows each of these, but they could hurt a user.
1. **Lifting a rule from a rebuilt tree can give the wrong content, with no warning.** Take `mini` from README.md's lamp, and rebuild it as one would after saving it: `Tree([region, model], mini.root, mini.rules()).select([("model", "mini")])`. That's `==` to `mini`. But once "uncertified" is lifted, its US edition holds V230, where `mini`'s holds V120. Should the first parts be readable, so that a tree can be saved whole?
2. **A rule stops `push_down` from sharing a section that's the same in each alternative.** Under "uncertified", `region<eu,uk: CE S | us: FCC S>`, where S is `Specs(model<mini: A | max: B>)`, is left with `Specs(region<eu,uk: model<mini: A | max: B> | us: B>)`. So B is stored twice, and Specs seems to vary by region. Without the rule, S comes out whole.
3. **Many untangled rules can be slow to build.** Take 100 components with 8 versions each, where component i + 1 is no newer than component i / 2. Those 693 rules take 60 s to build, or 1 s if each parent is declared between its two subtrees. README.md only gives a limit for random rules.
4. **`push_down` takes far more memory than a deep tree does.** A choice between two chains of 5,000 nodes that differ in the last takes 5 s and 3.9 GB. I stopped chains of 20,000 at 5 GB.
