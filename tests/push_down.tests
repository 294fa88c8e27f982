// Moving choices down to where their alternatives differ.
import editions { Dimension, Part, Tree, choice, node, otherwise, when }
import ./model { expect_tidy_version, random_tree }
import ./samples { by_model, by_plan, declaring, leaves, market, market_rules, outline, tree_of }

fn pushed(part: Part<Text>) -> Text { outline(tree_of(node("doc", [part])).push_down()) }

test "a choice between whole documents moves to where they differ" {
  free = node("doc", [node("intro"), node("limits", leaves("up to 5 users"))])
  pro = node("doc", [node("intro"), node("limits", leaves("up to 50 users"))])
  expect outline(tree_of(by_plan([free], [pro])).push_down())
    == "doc(intro limits(up to plan<free: 5 | pro: 50> users))"
}

test "siblings line up around those that were added or removed" {
  expect pushed(by_plan(leaves("a ad b c"), leaves("a b x y c")))
    == "doc(a plan<free: ad | pro:> b plan<free: | pro: x y> c)"
}

test "nodes with different labels stay in their choice" {
  expect pushed(by_plan([node("a", leaves("x"))], [node("b", leaves("x"))]))
    == "doc(plan<free: a(x) | pro: b(x)>)"
}

test "sections with the same label line up by their headings" {
  free = [node("s", leaves("Care wipe")), node("s", leaves("Help forum"))]
  pro = [
    node("s", leaves("App pair")),
    node("s", leaves("Care rinse")),
    node("s", leaves("Help phone")),
  ]
  expect pushed(by_plan(free, pro))
    == "doc(plan<free: | pro: s(App pair)> s(Care plan<free: wipe | pro: rinse>) "
      + "s(Help plan<free: forum | pro: phone>))"
}

test "what all three alternatives have is found, even if two have more in common" {
  three = choice("region", [
    when(["eu"], leaves("a b x")),
    when(["uk"], leaves("x a b")),
    when(["us"], leaves("x")),
  ])
  expect pushed(three) == "doc(region<eu: a b | uk,us:> x region<eu,us: | uk: a b>)"
}

test "alternatives share a node even if another lacks it" {
  legal: Part<Text> = choice("region", [
    when(["eu"], [node("legal", leaves("long text CE"))]),
    when(["uk"], [node("legal", leaves("long text UKCA"))]),
    when(["us"], []),
  ])
  expect pushed(legal) == "doc(region<eu,uk: legal(long text region<eu: CE | uk: UKCA>) | us:>)"
}

test "alternatives share a node inside another choice, even if a third lacks it" {
  app = by_plan([], [node("app", leaves("long text"))])
  marks: Part<Text> = choice("region", [
    when(["eu"], [app, node("CE")]),
    when(["uk"], [app, node("UKCA")]),
    when(["us"], []),
  ])
  expect pushed(marks)
    == "doc(region<eu,uk: plan<free: | pro: app(long text)> region<eu: CE | uk: UKCA> | us:>)"
}

test "alternatives aren't brought together if their choices share nothing" {
  offers: Part<Text> = choice("region", [
    when(["eu"], [by_plan([], leaves("a"))]),
    when(["uk"], [by_plan([], leaves("b"))]),
    when(["us"], []),
  ])
  expect pushed(offers) == "doc(region<eu: plan<free: | pro: a> | uk: plan<free: | pro: b> | us:>)"
}

test "an alternative that could share with two others shares the larger node" {
  large = node("large", leaves("a b c"))
  three = choice("region", [
    when(["eu"], leaves("x")),
    when(["uk"], [node("x"), large]),
    when(["us"], [large]),
  ])
  expect pushed(three) == "doc(region<eu: x | uk,us: region<uk: x | us:> large(a b c)>)"
}

test "a choice moves below another, but only if that shares something" {
  expect pushed(by_plan([by_model("a", "b")], [by_model("a", "c")]))
    == "doc(model<mini: a | max: plan<free: b | pro: c>>)"
  expect pushed(by_plan([by_model("a", "b")], [by_model("c", "d")]))
    == "doc(plan<free: model<mini: a | max: b> | pro: model<mini: c | max: d>>)"
}

test "alternatives that only mean the same are joined by pushing down, and not by pruning" {
  plans = by_plan([by_model("A B", "A C")], [node("A"), by_model("B", "C")])
  tree = Tree(declaring("model plan"), node("Doc", [plans]))
  expect outline(tree.prune())
    == "Doc(plan<free: model<mini: A B | max: A C> | pro: A model<mini: B | max: C>>)"
  expect outline(tree.push_down()) == "Doc(A model<mini: B | max: C>)"
  expect (tree.node_count(), tree.prune().node_count(), tree.push_down().node_count()) == (8, 8, 4)
}

fn labels(parts: [Part<Text>]) -> List<Text> {
  parts.filter_map(part => if part is :node(label, _) { some(copy label) } else { none })
}

// No choice has a node with the same label in each of its alternatives.
fn is_pushed_down(part: Part<Text>) -> Bool {
  match part {
    :node(_, children) => children.all(is_pushed_down)
    :choice(_, alternatives) => alternatives.all(each => each.parts.all(is_pushed_down))
      and not labels(alternatives[0].parts)
        .any(label => alternatives.all(each => labels(each.parts).has(label)))
  }
}

test "pushing a random tree's choices down changes no edition" (seed: u64) {
  tree = random_tree(seed)
  made = tree.push_down()
  expect made.dimensions() == tree.dimensions()
  expect_tidy_version(made, tree)
  expect is_pushed_down(made.root)
  expect made.node_count() <= tree.prune().node_count() <= tree.node_count()
}

test "two alternatives share as much when an unrelated one stands beside them" (seed: u64) {
  // Two versions of one random tree have much in common, in parts of every kind.
  source = random_tree(seed)
  Dimension { name, options } = source.dimensions()[0]
  first = source.select([(name, options[0])]).root
  second = source.select([(name, options[options.size - 1])]).root

  version = Dimension { name: "version", options: ["first", "second", "other"] }
  versions = choice("version", [
    when(["first"], [first, node("1")]),
    when(["second"], [second, node("2")]),
    when(["other"], leaves("unrelated")),
  ])
  tree = Tree([version] + source.dimensions(), node("doc", [versions]))
  pair = tree.select([("version", "first"), ("version", "second")])
  expect tree.push_down().node_count() == pair.push_down().node_count() + 1
}

test "a choice that moves inside another lists only the options that reach it there" {
  root = choice("region", [when(["eu"], [by_model("a", "c")]), otherwise([by_model("b", "c")])])
  expect outline(Tree(market(), root, market_rules()).push_down())
    == "model<mini: region<eu: a | uk: b> | max: c>"
}
