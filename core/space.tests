fn dimension(name: Str, options: List<Text>) -> Dimension { Dimension { name, options } }

fn market() -> Space {
  Space([dimension("region", ["eu", "uk", "us"]), dimension("plan", ["free", "pro"])])
}

test "dimensions need distinct names, and one or more distinct options" {
  expect Space([dimension("a", ["x"]), dimension("a", ["y"])]) fails :repeated_dimension("a")
  expect Space([dimension("a", [])]) fails :no_options("a")
  expect Space([dimension("a", ["x", "y", "x"])]) fails :repeated_option("a", "x")
}

test "a selection keeps the options that it names, in their declared order" {
  expect market().narrowed([("region", "us"), ("region", "eu"), ("region", "us")]).dimensions
    == [dimension("region", ["eu", "us"]), dimension("plan", ["free", "pro"])]
}

test "a misspelled selection is refused" {
  expect market().narrowed([("regoin", "eu")]) fails :unknown_dimension("regoin")
  expect market().narrowed([("region", "pro")]) fails :unknown_option("region", "pro")
}

test "a later selection may repeat an earlier one, but not contradict it" {
  europe = market().narrowed([("region", "eu")])
  expect europe.narrowed([("region", "eu")]) == europe
  expect europe.narrowed([("region", "us")]) fails :ruled_out("region")
}

test "a full selection leaves one option of each dimension" {
  pro = market().narrowed([("plan", "pro")])
  expect pro.decide([("region", "uk")]).options.values() == ["uk", "pro"]
  expect pro.decide([]) fails :undecided("region")
  expect pro.decide([("region", "uk"), ("region", "eu")]) fails :undecided("region")
}

test "without a rule, what it settled is open again, and what was picked stays picked" {
  paid = market().with_rules([Rule { name: "no-free", selection: [("plan", "free")] }])
  expect paid.without_rule("no-free") == market()
  expect paid.without_rule("no-fee") fails :unknown_rule("no-fee")

  pick: Pick = each(("region", "uk"), ("plan", "pro"))
  expect paid.narrowed([pick]).without_rule("no-free") == market().narrowed([pick])
}
