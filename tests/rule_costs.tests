// A hundred dimensions with simple rules cost little, however those are declared and written.
import editions { Dimension, Rule, Tree, choice, forbid, node, only, requires, when }
import random { Rng }
import ../core/space { Space }
import ./samples {
  all_on, count_node, described, drawn, feature_rules, having, needs, optional_nodes, picks,
  switches,
}

fn counts(from: Int, to: Int) -> List<Int> { List.filled_by(to - from + 1, at => from + at) }

fn trim() -> Dimension {
  Dimension { name: "trim", options: ["t3", "t4", "t5", "t6", "t7", "custom"] }
}

fn car_parts() -> List<Dimension> { switches("base", 50) + switches("extra", 50) }

// `included` has the parts of each trim from t3 on.
fn trim_rules(included: [List<Dimension>]) -> List<Rule> {
  List.filled_by(
    included.size,
    at => requires("t{at + 3} includes", picks("trim=t{at + 3}"), all_on(included[at])),
  )
}

fn car(included: [List<Dimension>]) -> Tree<Text> {
  pairs = List.filled_by(50, at => needs("pair {at}", "extra{at}", "base{at}"))
  Tree(
    [trim()] + car_parts(),
    node("Car", optional_nodes(car_parts())),
    pairs + trim_rules(included),
  )
}

test "five trims that each include many parts in one rule are quick to fold, select and lift" {
  set_time_limit(60s)
  tree = car(List.filled_by(5, at => car_parts().chunks(at + 3).map(chunk => copy chunk[0])))
  answers = tree.fold(0, count_node)
  expect answers.distinct().sorted() == counts(1, 101)
  expect answers.select(picks("trim=t5")).distinct().sorted() == counts(21, 101)
  expect tree.select(picks("trim=t3 base1=n")) fails :forbidden(["pair 1", "t3 includes"])
  expect tree.rules().size == 55

  lifted = tree.lift("t3 includes")
  expect lifted.rules().size == 54
  expect lifted.select(picks("trim=t3")).dimensions()[1..] == car_parts()
}

test "five trims that each include a random third of the parts fold quickly" {
  set_time_limit(60s)
  var rng = random.new(1)
  tree = car(List.filled_by(5, _ => drawn(33, car_parts(), edit rng)))
  expect tree.fold(0, count_node).distinct().sorted() == counts(1, 101)
}

type Listing = forward | reversed | shuffled

test "99 features that each need their parent fold quickly, however the rules are listed" {
  set_time_limit(60s)
  (fan, listing) = (each(4, 6), each(Listing.all))
  var rng = random.new(1), rules = feature_rules(fan, edit rng)
  match listing {
    :forward => {}
    :reversed => rules.reverse()
    :shuffled => rng.shuffle(edit rules)
  }

  features = switches("s", 100)
  tree = Tree(features, node("root", optional_nodes(features)), rules)
  expect tree.fold(0, count_node).distinct().sorted() == counts(1, 101)
  expect tree.rules() == rules
  if fan == 4 and listing == :reversed {
    expect tree.select(picks("s99=y s5=n")) fails :forbidden(["r98", "r23"])
  }
}

type Range =
  | trims
  | trims_by_region
  | trim_switches
  | bundles
  | included_children
  | features
  | random_features
  | features_and_trims

// About a hundred dimensions, in any order, with simple rules that each require one of them.
fn random_range(range: Range, edit rng: Rng) -> (List<Dimension>, List<Rule>) {
  parts = switches("s", 100)
  var dimensions = [trim()] + switches("region", 1) + switches("offer", 8) + parts
  rng.shuffle(edit dimensions)

  var rules = match range {
    :included_children => feature_rules(2 + rng.below(8), edit rng)
      .map(rule => requires(rule.name, rule.required else [], rule.selection))
    :features | :features_and_trims => feature_rules(1 + rng.below(12), edit rng)
    :random_features => feature_rules(none, edit rng)
    else => List.filled_by(50, at => needs("r{at}", "s{50 + at}", "s{at}"))
  }

  offers: List<Text> = match range {
    :trims | :features_and_trims => List.filled_by(5, at => "trim=t{at + 3}")
    :trims_by_region => List.filled_by(5, at => "trim=t{at + 3} region0={["n", "y"][at % 2]}")
    :trim_switches => List.filled_by(3, at => "offer{at}=y")
    :bundles => List.filled_by(8, at => "offer{at}=y")
    :included_children | :features | :random_features => []
  }

  for offer in offers {
    for part in drawn(if range == :bundles { 5 } else { 33 }, copy parts, edit rng) {
      rules.push(requires("r{rules.size}", picks(offer), picks("{part.name}=y")))
    }
  }

  (dimensions, rules)
}

// One rule for all that each selection requires.
fn joined(rules: [Rule]) -> List<Rule> {
  rules
    .group_by(rule => copy rule.selection)
    .map(
      (selection, own) => requires(
        own[0].name,
        selection,
        own.flat_map(rule => rule.required else []),
      )
    )
}

// The size of the rules' diagram, which every other cost grows with.
fn cost(dimensions: [Dimension], rules: [Rule]) -> Int {
  Space(dimensions).with_rules(rules).allowed.nodes.size
}

test "requirements cost about as much in one rule as in several" {
  var rng = random.new(u64(each(0..4)))
  (dimensions, rules) = random_range(each(Range.all), edit rng)
  (apart, together) = (cost(dimensions, rules), cost(dimensions, joined(rules)))
  expect together <= 2 * apart and apart <= 2 * together
}

test "simple rules cost little, and the same in any order, in one rule or in several" {
  set_time_limit(60s)
  var rng = random.new(u64(each(0..4)))
  var (dimensions, rules) = random_range(each(Range.all), edit rng)
  usual = cost(dimensions, rules)
  for _ in 0..2 {
    rng.shuffle(edit rules)
    expect cost(dimensions, rules) == usual and cost(dimensions, joined(rules)) == usual
  }

  expect usual <= 10 * dimensions.size
}

test "a rule that names many dimensions doesn't make the others costly" {
  set_time_limit(60s)
  var rng = random.new(u64(each(0..4)))
  (dimensions, rules) = random_range(each(Range.all), edit rng)
  wide = forbid("too heavy", all_on(drawn(20, switches("s", 100), edit rng)))
  expect cost(dimensions, [wide] + rules) <= 3 * cost(dimensions, rules)
}

test "fifty extras that each need a base of their own are quick to fold, group and select" {
  set_time_limit(120s)
  rules = List.filled_by(50, at => needs("extra{at}", "extra{at}", "base{at}"))
  parts = List.filled_by(
    50,
    at => only<Text>("extra{at}", ["y"], [choice("base{at}", [when(["y"], [node("Part {at}")])])]),
  )
  tree = Tree(switches("base", 50) + switches("extra", 50), node("root", parts), rules)

  for made in [tree, tree.prune(), tree.push_down()] {
    expect made.fold(0, count_node).distinct() == List.filled_by(51, at => at + 1)
    expect described(having("Part 6", made)) == ["extra6=n", "extra6=y"]
    expect made.select(picks("extra6=y")).dimensions()[6]
      == Dimension { name: "base6", options: ["y"] }
  }
}

test "a chain of 99 rules settles and refuses picks, however its dimensions are declared" {
  var dimensions = switches("s", 100), rng = random.new(1)
  if each(false, true) { rng.shuffle(edit dimensions) }
  tree =
    Tree(dimensions, node("root"), List.filled_by(99, at => needs("r{at}", "s{at}", "s{at + 1}")))

  expect tree.edition(picks("s0=y")).label == "root"
  expect tree.select(picks("s39=y s42=n")) fails :forbidden(["r39", "r40", "r41"])
  blamed = {
    _ = tree.select(picks("s0=y s99=n"))
    List<Text>()
  } catch :forbidden(names) {
    names
  }

  expect blamed == tree.rules().map(rule => rule.name)
}

test "any forest of rules is quick, however it's shuffled" {
  set_time_limit(120s)
  var rng = random.new(u64(each(0..5))), dimensions = switches("s", 100)
  var rules = feature_rules(none, edit rng)
  rng.shuffle(edit dimensions)
  rng.shuffle(edit rules)

  tree = Tree(dimensions, node("root", optional_nodes(dimensions)), rules).push_down()
  expect described(having("s6", tree)) == ["s6=n", "s6=y"]
  expect tree.select(picks("s99=y s0=n")) fails :forbidden(_)
}
