// Lifting a rule from a tree.
import editions {
  Problem, Rule, Selection, Tree, choice, forbid, node, only, otherwise, requires, when,
}
import random
import ./model {
  Ruled, allows, expect_explained, expect_tidy_version, full_selections, is_correct, model_edition,
  model_editions, model_open, random_ruled, random_selection,
}
import ./samples {
  count_node, declaring, kettle, leaves, market, market_rules, open_options, outline, picks,
  write_node, written,
}

fn lamp(further: [Rule] = []) -> Tree<Text> {
  power = choice("region", [when(["eu", "uk"], leaves("V230")), when(["us"], leaves("V120"))])
  root = node("Lamp", [power, only("plan", ["pro"], leaves("App"))])
  Tree(market(), root, market_rules() + further)
}

// The node count of each edition, in the declared order.
fn sizes(tree: Tree<Text>) -> List<Int> {
  counts = tree.fold(0, count_node)
  full_selections(market()).filter_map(full => some(counts.at(full)) catch _ { none })
}

fn rule_names(tree: Tree<Text>) -> List<Text> { tree.rules().map(rule => rule.name) }

test "what only the lifted rule forbade is an edition of the new tree, and not of the old" {
  tree = lamp()
  lifted = tree.lift("uncertified")
  expect sizes(lifted).size == 9 and rule_names(lifted) == ["needs-wifi"]
  expect written(lifted.edition(picks("region=us model=mini"))) == "Lamp(V120)"
  expect lifted.select(picks("region=us model=mini plan=pro")) fails :forbidden(["needs-wifi"])
  expect tree.select(picks("region=us model=mini")) fails :forbidden(["uncertified"])
}

test "a fold after a lift has the new editions, and an earlier one doesn't" {
  tree = lamp()
  earlier = tree.fold(0, count_node)
  lifted = tree.lift("needs-wifi")
  expect lifted.fold(0, count_node).groups().map(group => (group.answer, group.selections))
    == [(2, [picks("plan=free")]), (3, [picks("plan=pro")])]
  expect sizes(lifted) == [2, 3, 2, 3, 2, 3, 2, 3, 2, 3]
  expect earlier.at(picks("region=eu model=mini plan=pro")) fails :forbidden(["needs-wifi"])
}

test "lifting every rule, in either order, leaves every combination" {
  (first, second) = each(("uncertified", "needs-wifi"), ("needs-wifi", "uncertified"))
  lifted = lamp().lift(first).lift(second)
  expect lifted.rules().is_empty() and sizes(lifted).size == 12
  expect written(lifted.edition(picks("region=us model=mini plan=pro"))) == "Lamp(V120 App)"
}

test "lifting a name that no rule has is refused" {
  expect lamp().lift("uncertifed") fails :unknown_rule("uncertifed")
  expect lamp().lift("uncertified").lift("uncertified") fails :unknown_rule("uncertified")
  expect Tree(market(), node(1)).lift("") fails :unknown_rule("")
  expect "{Problem.unknown_rule("uncertifed")}" == "there is no rule named uncertifed"
}

test "what another rule forbids too stays forbidden after a lift" {
  lifted = lamp([requires("us-max", picks("region=us"), picks("model=max"))]).lift("uncertified")
  expect sizes(lifted) == sizes(lamp()) and rule_names(lifted) == ["needs-wifi", "us-max"]
  expect lifted.select(picks("region=us model=mini")) fails :forbidden(["us-max"])
}

test "options that a lifted rule had closed open in their declared order" {
  tree = lamp([forbid("no-mini", picks("model=mini"))])
  expect open_options(tree) == "eu uk us, max, free pro"
  lifted = tree.lift("no-mini")
  expect open_options(lifted) == "eu uk us, mini max, free pro"
  expect sizes(lifted).size == 8 and lifted == lamp()
}

test "what was picked stays picked, and what a lifted rule had settled doesn't" {
  american = lamp().select(picks("region=us"))
  expect open_options(american) == "us, max, free pro"
  expect written(american.edition(picks("plan=free"))) == "Lamp(V120)"

  lifted = american.lift("uncertified")
  expect open_options(lifted) == "us, mini max, free pro" and sizes(lifted).size == 3
  expect lifted.edition(picks("plan=free")) fails :undecided("model")
  expect lifted.select(picks("region=eu")) fails :ruled_out("region")
}

test "a pick counts even if a lifted rule had already settled or closed its option" {
  american = lamp().select(picks("region=us"))
  expect open_options(american.select(picks("model=max")).lift("uncertified"))
    == "us, max, free pro"
  expect open_options(american.select(picks("model=mini model=max")).lift("uncertified"))
    == "us, mini max, free pro"
}

test "a new edition gets back the content that was pruned under a lifted rule" {
  mini = lamp().select(picks("model=mini"))
  expect outline(mini) == "Lamp(V230)"
  expect outline(mini.lift("uncertified")) == "Lamp(region<eu,uk: V230 | us: V120>)"
  expect outline(mini.lift("uncertified").lift("needs-wifi"))
    == "Lamp(region<eu,uk: V230 | us: V120> plan<free: | pro: App>)"
}

test "a new edition takes an `otherwise` that a refactoring had spelled out" {
  plugs = choice("region", [when(["uk"], leaves("TypeG")), otherwise(leaves("USB"))])
  tree = Tree(market(), node("Lamp", [only("model", ["mini"], [plugs])]), market_rules())
  lifted = each(tree, tree.prune(), tree.push_down()).lift("uncertified")
  expect written(lifted.edition(picks("region=us model=mini"))) == "Lamp(USB)"
}

test "lifting is refused if nothing was written for a new edition" {
  tree = each(kettle(), kettle().prune(), kettle().push_down(), kettle().select(picks("region=us")))
  expect tree.lift("uncertified") fails :missing_alternative("region", "us")
}

test "lifting is accepted if the picks leave out the editions that nothing was written for" {
  lifted = kettle().select(picks("region=eu region=uk model=mini")).lift("uncertified")
  expect outline(lifted) == "Kettle(region<eu: Schuko | uk: TypeG>)"
}

test "a lifted tree is as written, pruned or pushed down, like the old" {
  power = choice("model", [
    when(["mini"], [node("Power", leaves("USB"))]),
    otherwise([node("Power", leaves("Mains"))]),
  ])
  tree = Tree(market(), power, market_rules())
  us = picks("region=us")
  expect tree.lift("uncertified").root == power
  expect outline(tree.select(us).lift("uncertified"))
    == "model<mini: Power(USB) | max: Power(Mains)>"
  expect outline(tree.push_down().select(us).lift("uncertified"))
    == "Power(model<mini: USB | max: Mains>)"
}

test "trees are equal by their dimensions, rules, picks and parts, whatever was pruned" {
  us = picks("region=us")
  american = lamp().select(us)
  expect american == Tree(market(), american.root, market_rules()).select(us)
  expect american != Tree(market(), node("Lamp"), market_rules()).select(us)
  expect american != Tree(market(), american.root, market_rules().reversed()).select(us)
  expect american != american.select(picks("model=max"))

  var wider = market()
  wider[0].options.push("jp")
  expect american != Tree(wider, american.root, market_rules()).select(us)
}

test "a tree that's rebuilt from a selected root is equal, but doesn't get back what was pruned" {
  power = choice("region", [when(["eu", "uk"], leaves("V230")), when(["us"], leaves("V120"))])
  (dimensions, mini) = (declaring("region model"), picks("model=mini"))
  first = Tree(dimensions, node("Lamp", [power]), market_rules()[..1]).select(mini)
  rebuilt = Tree(dimensions, first.root, first.rules()).select(mini)
  expect first == rebuilt
  expect written(first.lift("uncertified").edition(picks("region=us"))) == "Lamp(V120)"
  expect written(rebuilt.lift("uncertified").edition(picks("region=us"))) == "Lamp(V230)"
}

// What the model knows of a tree: its content without rules, and what narrows that.
data History { plain: Tree<Text>, rules: List<Rule>, selections: List<Selection> = [] }

fn History.editions(self) -> List<Selection> {
  model_editions(@plain.dimensions(), @rules)
    .filter(full => @selections.all(selection => allows(selection, full)))
}

fn History.expect_met_by(self, tree: Tree<Text>) {
  (editions, texts) = (@editions(), tree.fold("", write_node))
  expect tree.rules() == @rules and tree.dimensions() == model_open(@plain.dimensions(), editions)
  for full in full_selections(@plain.dimensions()) {
    edition = tree.edition(full) catch problem {
      expect not editions.has(full)
      expect texts.at(full) fails _
      expect_explained(problem, @plain.dimensions(), @rules, @selections + [full])
      continue
    }

    expect editions.has(full) and edition == model_edition(@plain, full)
    expect texts.at(full) == written(edition)
  }
}

test "a lifted tree has the editions that it would if it had never had the rule" (seed: u64) {
  ruled = random_ruled(seed)
  var rng = random.new(seed), tree = copy ruled.tree, is_refactored = false
  var history = History { plain: ruled.plain, rules: tree.rules() }
  while not history.rules.is_empty() {
    match rng.below(5) {
      0 => (tree, is_refactored) = (tree.prune(), true)
      1 => (tree, is_refactored) = (tree.push_down(), true)
      2 => {
        selection = random_selection(ruled.plain.dimensions(), u64(rng.below(1 << 32)))
        tree = tree.select(selection) catch _ { continue }
        history.selections.push(selection)
        is_refactored = true
      }
      else => tree = tree.lift(history.rules.remove(rng.below(history.rules.size)).name)
    }

    history.expect_met_by(tree)
    if is_refactored {
      expect_tidy_version(tree, ruled.plain)
    } else {
      expect tree == Tree(ruled.plain.dimensions(), ruled.plain.root, history.rules)
    }
  }
}

test "lifting is refused just if a choice has no alternative for a new edition" {
  set_time_limit(120s)
  var accepted = 0, refused = 0
  for seed in 0..600 {
    Ruled { plain, tree, .. } = random_ruled(u64(seed))

    // This is written for just the editions that the rules leave.
    root = tree.prune().root
    selection = random_selection(plain.dimensions()[..1], u64(seed))
    selected = Tree(plain.dimensions(), root, tree.rules()).select(selection) catch _ { continue }
    for rule in tree.rules() {
      rules = tree.rules().filter(other => other != rule)
      history = History { plain, rules, selections: [selection] }
      if is_correct(root, plain.dimensions(), history.editions()) {
        lifted = selected.lift(rule.name)
        expect model_editions(lifted.dimensions(), lifted.rules()) == history.editions()
        expect_tidy_version(lifted, tree.prune())
        accepted += 1
      } else {
        expect selected.lift(rule.name) fails :missing_alternative(_, _)
        refused += 1
      }
    }
  }

  expect accepted > 500 and refused > 50
}
