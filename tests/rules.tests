// Building a tree with rules.
import editions { Rule, Tree, forbid, node, only, requires }
import ./samples { kettle, kettle_root, market, market_rules, picks, written }

fn with_further(rules: [Rule]) -> Tree<Text> { Tree(market(), node("a"), market_rules() + rules) }

test "rules are read back as they were written, after selecting and refactoring too" {
  tree = with_further([])
  expect tree.rules() == market_rules()
  expect tree.select([("model", "max")]).prune().push_down().rules() == market_rules()
  expect tree.rules()[1]
    == Rule { name: "needs-wifi", selection: [("plan", "pro")], required: [("model", "max")] }
}

test "a misspelled name is refused on either side of a rule" {
  expect with_further([forbid("x", [("region", "usa")])]) fails :unknown_option("region", "usa")
  expect with_further([requires("x", [("plna", "pro")], [])]) fails :unknown_dimension("plna")
  expect with_further([requires("x", [], [("plan", "por")])]) fails :unknown_option("plan", "por")
}

test "two rules can't have one name" {
  expect with_further([forbid("uncertified", [("region", "uk")])]) fails :repeated_rule(
    "uncertified"
  )
}

test "a choice only has to cover the options that some edition brings to it" {
  expect written(kettle().edition(picks("region=uk model=mini plan=free"))) == "Kettle(TypeG)"
  expect written(kettle().edition(picks("region=us model=max plan=pro"))) == "Kettle(Base App)"
  expect Tree(market(), kettle_root(), market_rules()[1..]) fails :missing_alternative(
    "region",
    "us",
  )
}

test "names are still checked in content that the rules put out of reach" {
  hidden = only<Text>("region", ["us"], [only("model", ["mini"], [only("plan", ["por"], [])])])
  expect Tree(market(), node("a", [hidden]), market_rules()) fails :unknown_option("plan", "por")
}
