// Lifting a rule from a tree.
import editions { Problem, Rule, Tree, choice, forbid, node, only, otherwise, requires, when }
import ./model { full_selections }
import ./samples {
  count_node, declaring, kettle, leaves, market, market_rules, open_options, outline, picks,
  written,
}

fn lamp(further: [Rule] = []) -> Tree<Text> {
  power = choice("region", [when(["eu", "uk"], leaves("V230")), when(["us"], leaves("V120"))])
  root = node("Lamp", [power, only("plan", ["pro"], leaves("App"))])
  Tree(market(), root, market_rules() + further)
}

// The node count of each edition, in the declared order.
fn sizes(tree: Tree<Text>) -> List<Int> {
  counts = tree.fold(0, count_node)
  full_selections(market()).filter_map(full => some(counts.at(full)) catch _ { none })
}

fn rule_names(tree: Tree<Text>) -> List<Text> { tree.rules().map(rule => rule.name) }

test "what only the lifted rule forbade is an edition of the new tree, and not of the old" {
  tree = lamp()
  lifted = tree.lift("uncertified")
  expect sizes(lifted).size == 9 and rule_names(lifted) == ["needs-wifi"]
  expect written(lifted.edition(picks("region=us model=mini"))) == "Lamp(V120)"
  expect lifted.select(picks("region=us model=mini plan=pro")) fails :forbidden(["needs-wifi"])
  expect tree.select(picks("region=us model=mini")) fails :forbidden(["uncertified"])
}

test "a new fold has the new editions, and an earlier one doesn't" {
  tree = lamp()
  earlier = tree.fold(0, count_node)
  lifted = tree.lift("needs-wifi")
  expect lifted.fold(0, count_node).groups().map(group => (group.answer, group.selections))
    == [(2, [picks("plan=free")]), (3, [picks("plan=pro")])]
  expect sizes(lifted) == [2, 3, 2, 3, 2, 3, 2, 3, 2, 3]
  expect earlier.at(picks("region=eu model=mini plan=pro")) fails :forbidden(["needs-wifi"])
}

test "lifting every rule, in either order, leaves every combination" {
  (first, second) = each(("uncertified", "needs-wifi"), ("needs-wifi", "uncertified"))
  lifted = lamp().lift(first).lift(second)
  expect lifted.rules().is_empty() and sizes(lifted).size == 12
  expect written(lifted.edition(picks("region=us model=mini plan=pro"))) == "Lamp(V120 App)"
}

test "a name that no rule has is refused" {
  expect lamp().lift("uncertifed") fails :unknown_rule("uncertifed")
  expect lamp().lift("uncertified").lift("uncertified") fails :unknown_rule("uncertified")
  expect Tree(market(), node(1)).lift("") fails :unknown_rule("")
  expect "{Problem.unknown_rule("uncertifed")}" == "there is no rule named uncertifed"
}

test "what another rule forbids too stays forbidden" {
  lifted = lamp([requires("us-max", picks("region=us"), picks("model=max"))]).lift("uncertified")
  expect sizes(lifted) == sizes(lamp()) and rule_names(lifted) == ["needs-wifi", "us-max"]
  expect lifted.select(picks("region=us model=mini")) fails :forbidden(["us-max"])
}

test "options that the rule closed open in their declared order" {
  tree = lamp([forbid("no-mini", picks("model=mini"))])
  expect open_options(tree) == "eu uk us, max, free pro"
  lifted = tree.lift("no-mini")
  expect open_options(lifted) == "eu uk us, mini max, free pro"
  expect sizes(lifted).size == 8 and lifted == lamp()
}

test "what was picked stays picked, and what the rule settled doesn't" {
  american = lamp().select(picks("region=us"))
  expect open_options(american) == "us, max, free pro"
  expect written(american.edition(picks("plan=free"))) == "Lamp(V120)"

  lifted = american.lift("uncertified")
  expect open_options(lifted) == "us, mini max, free pro" and sizes(lifted).size == 3
  expect lifted.edition(picks("plan=free")) fails :undecided("model")
  expect lifted.select(picks("region=eu")) fails :ruled_out("region")
}

test "a pick counts even if the rule had already settled or closed its option" {
  american = lamp().select(picks("region=us"))
  expect open_options(american.select(picks("model=max")).lift("uncertified"))
    == "us, max, free pro"
  expect open_options(american.select(picks("model=mini model=max")).lift("uncertified"))
    == "us, mini max, free pro"
}

test "a new edition gets back the content that was pruned under the rule" {
  mini = lamp().select(picks("model=mini"))
  expect outline(mini) == "Lamp(V230)"
  expect outline(mini.lift("uncertified")) == "Lamp(region<eu,uk: V230 | us: V120>)"
  expect outline(mini.lift("uncertified").lift("needs-wifi"))
    == "Lamp(region<eu,uk: V230 | us: V120> plan<free: | pro: App>)"
}

test "a new edition takes an `otherwise` that a refactoring had spelled out" {
  plugs = choice("region", [when(["uk"], leaves("TypeG")), otherwise(leaves("USB"))])
  tree = Tree(market(), node("Lamp", [only("model", ["mini"], [plugs])]), market_rules())
  lifted = each(tree, tree.prune(), tree.push_down()).lift("uncertified")
  expect written(lifted.edition(picks("region=us model=mini"))) == "Lamp(USB)"
}

test "lifting is refused if nothing was written for a new edition" {
  tree = each(kettle(), kettle().prune(), kettle().push_down(), kettle().select(picks("region=us")))
  expect tree.lift("uncertified") fails :missing_alternative("region", "us")
}

test "it isn't refused if the picks leave that edition out" {
  lifted = kettle().select(picks("region=eu region=uk model=mini")).lift("uncertified")
  expect outline(lifted) == "Kettle(region<eu: Schuko | uk: TypeG>)"
}

test "the new tree is as written, pruned or pushed down, like the old" {
  power = choice("model", [
    when(["mini"], [node("Power", leaves("USB"))]),
    otherwise([node("Power", leaves("Mains"))]),
  ])
  tree = Tree(market(), power, market_rules())
  us = picks("region=us")
  expect tree.lift("uncertified").root == power
  expect outline(tree.select(us).lift("uncertified"))
    == "model<mini: Power(USB) | max: Power(Mains)>"
  expect outline(tree.push_down().select(us).lift("uncertified"))
    == "Power(model<mini: USB | max: Mains>)"
}

test "trees are equal by their dimensions, rules, picks and parts, whatever was pruned" {
  us = picks("region=us")
  american = lamp().select(us)
  expect american == Tree(market(), american.root, market_rules()).select(us)
  expect american != Tree(market(), node("Lamp"), market_rules()).select(us)
  expect american != Tree(market(), american.root, market_rules().reversed()).select(us)
  expect american != american.select(picks("model=max"))

  var wider = market()
  wider[0].options.push("jp")
  expect american != Tree(wider, american.root, market_rules()).select(us)
}

test "a tree that's rebuilt from a selected root is equal, but doesn't get back what was pruned" {
  power = choice("region", [when(["eu", "uk"], leaves("V230")), when(["us"], leaves("V120"))])
  (dimensions, mini) = (declaring("region model"), picks("model=mini"))
  first = Tree(dimensions, node("Lamp", [power]), market_rules()[..1]).select(mini)
  rebuilt = Tree(dimensions, first.root, first.rules()).select(mini)
  expect first == rebuilt
  expect written(first.lift("uncertified").edition(picks("region=us"))) == "Lamp(V120)"
  expect written(rebuilt.lift("uncertified").edition(picks("region=us"))) == "Lamp(V230)"
}
