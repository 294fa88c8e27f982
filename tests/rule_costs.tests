// What rules cost depends on what they say, and not on how they're written.
import editions { Dimension, Rule, Tree, node, requires }
import random { Rng }
import ./samples { all_on, count_node, optional_nodes, picks, switches }

fn counts(from: Int, to: Int) -> List<Int> { List.filled_by(to - from + 1, at => from + at) }

fn trim() -> Dimension {
  Dimension { name: "trim", options: ["t3", "t4", "t5", "t6", "t7", "custom"] }
}

fn car_parts() -> List<Dimension> { switches("base", 50) + switches("extra", 50) }

fn drawn(count: Size, take dimensions: List<Dimension>, edit rng: Rng) -> List<Dimension> {
  rng.shuffle(edit dimensions)
  dimensions[..count]
}

// `included` has the parts of each trim from t3 on.
fn trim_rules(included: [List<Dimension>]) -> List<Rule> {
  List.filled_by(
    included.size,
    at => requires("t{at + 3} includes", picks("trim=t{at + 3}"), all_on(included[at])),
  )
}

fn car(included: [List<Dimension>]) -> Tree<Text> {
  pairs = List.filled_by(50, at => requires("pair {at}", picks("extra{at}=y"), picks("base{at}=y")))
  Tree(
    [trim()] + car_parts(),
    node("Car", optional_nodes(car_parts())),
    pairs + trim_rules(included),
  )
}

test "five trims that each include many parts in one rule" {
  set_time_limit(60s)
  tree = car(List.filled_by(5, at => car_parts().chunks(at + 3).map(chunk => copy chunk[0])))
  answers = tree.fold(0, count_node)
  expect answers.distinct() == counts(1, 101)
  expect answers.select(picks("trim=t5")).distinct() == counts(21, 101)
  expect tree.select(picks("trim=t3 base1=n")) fails :forbidden(["pair 1", "t3 includes"])
  expect tree.rules().size == 55

  lifted = tree.lift("t3 includes")
  expect lifted.rules().size == 54
  expect lifted.select(picks("trim=t3")).dimensions()[1..] == car_parts()
}

test "five trims that each include a random third of the parts" {
  set_time_limit(60s)
  var rng = random.new(1)
  tree = car(List.filled_by(5, _ => drawn(33, car_parts(), edit rng)))
  expect tree.fold(0, count_node).distinct() == counts(1, 101)
}
