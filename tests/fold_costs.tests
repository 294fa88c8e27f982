// A fold finds an order of the dimensions that keeps it quick, however they're declared.
import editions { Dimension, Part, Selection, Tree, describe, node, only }
import random
import ../core/attempt { Attempt, Room, TooBroad }
import ../core/fold { fold_tree, fold_within }
import ../core/order { Order }
import ../core/space { Space }
import ./samples { expect_alike, feature_rules, switches }

fn if_on(dimension: Str, part: Part<Text>) -> Part<Text> { only(dimension, ["y"], [part]) }

type Layout = nested | side_by_side | in_paragraphs
type Contents = no_contents | in_order | scrambled

// A manual that has a warning if a0 and b0 are both on, or a1 and b1, and so on. A table of
// contents uses all the a's first, so the order in which they're used isn't a good one either.
fn paired(layout: Layout, contents: Contents, count: Size) -> Part<Text> {
  entries: List<Part<Text>> = match contents {
    :no_contents => []
    :in_order => List.filled_by(count, at => if_on("a{at}", node("entry")))
    :scrambled => List.filled_by(count, at => if_on("a{at * 7 % count}", node("entry")))
  }

  sections = List.filled_by(count, at => {
    (gas, flame) = (if_on("a{at}", node("gas")), if_on("b{at}", node("flame")))
    match layout {
      :nested => if_on("a{at}", if_on("b{at}", node("warn")))
      :side_by_side => node("section", [gas, flame])
      :in_paragraphs => node("section", [node("p", [gas]), node("p", [flame])])
    }
  })

  node("manual", [node("contents", entries)] + sections)
}

fn find_warning(before: Text, label: Text, inside: Text) -> Text {
  own = if label == "p" { inside } else { label }
  if [before, own, inside].has("warn") or (before == "gas" and own == "flame") { return "warn" }
  if own == "gas" or own == "flame" { own } else { "" }
}

test "pairs of dimensions fold quickly, though they're declared far apart" {
  (layout, contents) = each(
    (Layout.nested, Contents.no_contents),
    (:nested, :scrambled),
    (:side_by_side, :no_contents),
    (:side_by_side, :scrambled),
    (:in_paragraphs, :in_order),
  )
  count = 30
  tree = Tree(switches("a", count) + switches("b", count), paired(layout, contents, count))
  answers = tree.fold("", find_warning)
  expect answers.distinct() == ["", "warn"]

  var rng = random.new(1)
  for _ in 0..50 {
    full: Selection =
      tree.dimensions().map(each => (each.name, if rng.below(6) == 0 { "y" } else { "n" }))
    expect answers.at(full) == tree.edition(full).fold("", find_warning)
  }

  first = answers.selections("warn", 1)[0]
  expect first.map(pick => pick.0) == switches("a", count).map(each => each.name) + ["b29"]
  expect describe(first.filter(pick => pick.1 == "y")) == "a29=y, b29=y"

  // What's left after this is small enough to fold in the declared order.
  most: Selection = switches("a", count - 3).map(each => (each.name, "n"))
  expect_alike(answers.select(most), tree.select(most).fold("", find_warning))
}

test "nested pairs fold quickly, though they're repeated in other orders" {
  var rng = random.new(1), chapters = List<Part<Text>>()
  for _ in 0..4 {
    var pairs = List.filled_by(100, at => if_on("a{at}", if_on("b{at}", node("warn"))))
    rng.shuffle(edit pairs)
    chapters.push(node("chapter", pairs))
  }

  // Each b also stands alone in an index, among others that it has nothing to do with.
  for _ in 0..4 {
    var entries = List.filled_by(100, at => if_on("b{at}", node("entry")))
    rng.shuffle(edit entries)
    chapters.push(node("index", entries))
  }

  tree = Tree(switches("a", 100) + switches("b", 100), node("manual", chapters))
  expect tree.fold("", find_warning).distinct() == ["", "warn"]
}

test "nested pairs fold quickly beside a tree of rules, however those are listed" {
  set_time_limit(60s)
  var rng = random.new(u64(each(0..3)))
  var rules = feature_rules(12, edit rng)
  rng.shuffle(edit rules)

  dimensions = switches("a", 30) + switches("s", 100) + switches("b", 30)
  space = Space(dimensions).with_rules(rules)
  (diagram, _) = fold_tree(paired(:nested, :scrambled, 30), space, "", find_warning)
  expect diagram.nodes.size <= 10 * dimensions.size
}

fn shared_dimensions(models: Size) -> List<Dimension> {
  [
    Dimension { name: "region", options: ["eu", "us"] },
    Dimension { name: "model", options: List.filled_by(models, at => "m{at}") },
    Dimension { name: "plan", options: ["free", "pro"] },
  ]
}

test "extras that each depend on the region, the model and the plan fold quickly" {
  entries = List.filled_by(30, at => if_on("extra{at}", only("region", ["eu"], [node("entry")])))
  warnings = List.filled_by(30, at => {
    warning = only<Text>("model", ["m{at}"], [only("plan", ["pro"], [node("warn")])])
    if_on("extra{at}", only("region", ["eu"], [warning]))
  })

  tree = Tree(switches("extra", 30) + shared_dimensions(30), node("manual", entries + warnings))
  groups = tree.fold("", find_warning).groups()
  expect groups.map(group => (group.answer, group.selections.size)) == [("", 32), ("warn", 30)]
}

test "any tree folds quickly if its switches only meet a few shared dimensions" {
  var rng = random.new(u64(each(0..20))), common = shared_dimensions(50)
  var parts = List<Part<Text>>()
  rng.shuffle(edit common)

  // One chapter nests every switch with some of the shared dimensions, and the next with them all.
  for depth in [1 + rng.below(2), common.size] {
    place = rng.below(depth + 1)
    for switch in switches("s", 80) {
      var nesting = copy common[..depth]
      var part = node<Text>(if depth == common.size { "flip" } else { "entry" })
      nesting.insert(place, switch)
      for Dimension { name, options } in reverse nesting {
        part = only(name, [options[rng.below(options.size)]], [part])
      }

      parts.push(part)
    }
  }

  tree = Tree(switches("s", 80) + common, node("manual", parts))
  answers = tree.fold(false, flip)
  for _ in 0..20 {
    full: Selection =
      tree.dimensions().map(each => (each.name, each.options[rng.below(each.options.size)]))
    expect answers.at(full) == tree.edition(full).fold(false, flip)
  }
}

test "a fold that no order suits gets more room until it's done" {
  // About half of all the pairs of switches are nested, and each that's on flips the answer.
  var rng = random.new(1), pairs = List<Part<Text>>()
  for a in 0..24 {
    for b in 0..a {
      if rng.below(2) == 0 { pairs.push(if_on("s{a}", if_on("s{b}", node("flip")))) }
    }
  }

  tree = Tree(switches("s", 24), node("manual", pairs))
  space = Space(tree.dimensions())
  expect fold_within(
    tree.root,
    space,
    Attempt { order: Order.declared(), room: Room.expecting(24) },
    false,
    flip,
  ) fails TooBroad {}

  answers = tree.fold(false, flip)
  for _ in 0..50 {
    full: Selection = tree.dimensions().map(each => (each.name, each.options[rng.below(2)]))
    expect answers.at(full) == tree.edition(full).fold(false, flip)
  }
}

fn flip(before: Bool, label: Text, inside: Bool) -> Bool { (before != inside) != (label == "flip") }
