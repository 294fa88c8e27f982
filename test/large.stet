// Runs each operation on trees that are long, wide or deep, and prints how long it takes.
import editions {
  Dimension, Part, Rule, Selection, Tree, choice, node, only, otherwise, requires, when,
}

fn switches(count: Size) -> List<Dimension> {
  List.filled_by(count, at => Dimension { name: "switch{at}", options: ["off", "on"] })
}

fn either(switch: Int, off: List<Part<Text>>, on: List<Part<Text>>) -> Part<Text> {
  choice("switch{switch}", [when(["off"], off), otherwise(on)])
}

fn lines(count: Size) -> List<Part<Text>> { List.filled_by(count, at => node("line {at}")) }

// 1,000 chapters of 50 lines, each written twice, and 2^100 editions.
fn long_manual() -> Tree<Text> {
  chapters = List.filled_by(
    1000,
    at => either(at % 100, [node("chapter {at}", lines(50))], [node("chapter {at}", lines(51))]),
  )
  Tree(switches(100), node("manual", chapters))
}

// 200 countries, each with its own copy of a page.
fn many_countries() -> Tree<Text> {
  countries = List.filled_by(200, at => "country{at}")
  pages = countries.map(country => when([country], [node("page", lines(500) + [node(country)])]))
  Tree([Dimension { name: "country", options: countries }], choice("country", pages))
}

// Two long lists that hardly line up.
fn reversed_list() -> Tree<Text> {
  Tree(switches(1), node("list", [either(0, lines(50_000), lines(50_000).reversed())]))
}

// Two long lists of paragraphs, which have nothing in common but their label.
fn translation() -> Tree<Text> {
  english = List.filled_by(20_000, at => node("p", [node("line {at}")]))
  french = List.filled_by(20_000, at => node("p", [node("ligne {at}")]))
  Tree(switches(1), node("text", [either(0, english, french)]))
}

fn deep_chains() -> Tree<Text> {
  var off = node<Text>("off"), on = node<Text>("on")
  for _ in 0..1000 { (off, on) = (node("level", [off]), node("level", [on])) }
  Tree(switches(1), either(0, [off], [on]))
}

// Spells out a whole page for each combination of 14 switches.
fn spelled_out(settings: List<Part<Text>>) -> Part<Text> {
  at = settings.size
  if at >= 14 { return node("page", settings) }
  either(
    at,
    // allow(may-not-terminate): each call has one more of the 14 settings.
    [spelled_out((copy settings) + [node("off {at}")])],
    [spelled_out((copy settings) + [node("on {at}")])],
  )
}

// An edition has a warning if switch 0 and switch 200 are on, or 1 and 201, and so on. A diagram in
// the declared order would need 2^200 nodes.
fn distant_pairs() -> Tree<Text> {
  pairs = List.filled_by(
    200,
    at => only("switch{at}", ["on"], [only("switch{200 + at}", ["on"], [node<Text>("warn")])]),
  )
  Tree(switches(400), node("manual", pairs))
}

// Each of 200 switches overrides the voltage that those before it set.
fn overrides() -> Tree<Text> {
  settings = List.filled_by(200, at => either(at, [], [node(["120 V", "230 V"][at % 2])]))
  Tree(switches(200), node("", settings))
}

fn needs(switch: Int, other: Int) -> Rule {
  requires("rule {switch}", [("switch{switch}", "on")], [("switch{other}", "on")])
}

// 100 switches, each with a part that's there if it's on.
fn optional_parts(rules: List<Rule>) -> Tree<Text> {
  Tree(
    switches(100),
    node("parts", List.filled_by(100, at => either(at, [], [node("part {at}")]))),
    rules,
  )
}

fn last_setting(_before: Text, label: Text, inside: Text) -> Text {
  if inside.is_empty() { label } else { inside }
}

fn has_warning(before: Bool, label: Text, inside: Bool) -> Bool {
  before or inside or label == "warn"
}

// The fold's claims are proved again for each step in this project, and need one that can't panic.
fn count_node(before: Int?, _label: Text, inside: Int?) -> Int? {
  (try (try before).checked_add(try inside)).checked_add(1)
}

fn timed<R: Owned, E>(name: Str, work: fn() -> R fails E) -> R fails E {
  start = Clock.monotonic()
  outcome = work()
  Console.print("  {name}: {(Clock.monotonic() - start).ms()} ms")
  outcome
}

fn exercise(name: Str, tree: Tree<Text>, nodes_after: Int, sizes: Int) {
  Console.print("{name}, with {tree.node_count()} nodes")
  full: Selection = tree.dimensions().map(each => (each.name, each.options[1]))
  edition = timed("edition", () => tree.edition(full))
  selected = timed("select", () => tree.select(full[..1]))
  pushed = timed("push_down", () => tree.push_down())
  counts = timed("fold", () => pushed.fold(some(0), count_node))

  if selected.edition(full) != edition or pushed.edition(full) != edition {
    panic("an edition changed")
  }

  if pushed.node_count() != nodes_after { panic("{pushed.node_count()} nodes are left") }
  if counts.at(full) != edition.fold(some(0), count_node) or counts.distinct().size != sizes {
    panic("the fold is wrong")
  }
}

fn exercise_rules(name: Str, rules: List<Rule>, sizes: Int) {
  Console.print(name)
  tree = timed("build", () => optional_parts(rules))
  pushed = timed("push_down", () => tree.push_down())
  counts = timed("fold", () => pushed.fold(some(0), count_node))
  if counts.distinct().size != sizes { panic("the fold is wrong") }

  has_part = tree.fold(false, (before, label, inside) => before or inside or label == "part 7")
  groups = timed("groups", () => has_part.groups())
  if groups.map(group => group.selections) != [[[("switch7", "off")]], [[("switch7", "on")]]] {
    panic("a group spells out the rules")
  }

  lifted = timed("lift", () => pushed.lift(rules[0].name))
  if lifted != optional_parts(rules[1..]).push_down() { panic("lifting differs from rebuilding") }
}

// The selections have to share the 100,000 nodes that were written, or they'd take gigabytes.
fn exercise_lifting() {
  Console.print("Many countries, of which a rule leaves 199")
  plain = many_countries()
  countries: Selection = plain.dimensions()[0].options.map(country => ("country", country))
  tree = timed("build", () => Tree(plain.dimensions(), plain.root, [
    requires("embargo", [], countries[1..]),
  ]))

  pairs = timed("select each", () => countries[1..].map(each => tree.select([countries[0], each])))
  lifted = timed("lift", () => pairs[0].lift("embargo"))
  if lifted != plain.select(countries[..2]) { panic("a country didn't get its page back") }
}

// Once it's refactored, each of the flyer's 5,000 choices lists all 5,000 stores.
fn exercise_flyer() {
  Console.print("A flyer for 5,000 stores")
  store = Dimension { name: "store", options: List.filled_by(5000, at => "store{at}") }
  language = Dimension { name: "language", options: ["en", "fr"] }
  offers = store.options.map(each => only<Text>("store", [each], [node(each)]))
  flyer = Tree([store, language], node("Flyer", offers))
  for name in ["select", "prune"] {
    made = timed(name, () => if name == "select" {
      flyer.select([("language", "en")])
    } else {
      flyer.prune()
    })

    start = Clock.monotonic()
    counts = timed("fold", () => made.fold(some(0), count_node))
    if Clock.monotonic() - start > 20s { panic("refactoring slowed the fold") }
    if counts.distinct() != [some(2)] { panic("the fold is wrong") }

    last = made.edition([("store", "store4999"), ("language", "en")])
    if last.label != "Flyer" or last.children.map(each => each.label) != ["store4999"] {
      panic("an edition changed")
    }
  }
}

fn main() {
  exercise("A long manual", long_manual(), nodes_after: 52_001, sizes: 101)
  exercise("Many countries", many_countries(), nodes_after: 701, sizes: 1)
  exercise("A reversed list", reversed_list(), nodes_after: 100_000, sizes: 1)
  exercise("A translation", translation(), nodes_after: 60_001, sizes: 1)
  exercise("Deep chains", deep_chains(), nodes_after: 1002, sizes: 1)

  pages = Tree(switches(14), spelled_out([]))
  exercise("Every page spelled out", pages, nodes_after: 29, sizes: 1)
  texts =
    timed("fold to text", () => pages.fold("", (before, label, inside) => before + label + inside))
  if timed("groups", () => texts.groups()).size != 1 << 14 { panic("a group is missing") }

  Console.print("Pairs that are declared far apart")
  warnings = timed("fold", () => distant_pairs().fold(false, has_warning))
  first = timed("selections", () => warnings.selections(true, 100))
  if warnings.distinct() != [false, true] or first.size != 100 or first[0].size != 201 {
    panic("the warnings are wrong")
  }

  Console.print("Switches that override each other")
  voltages = timed("groups", () => overrides().fold("", last_setting).groups())
  if voltages.map(group => group.selections.size) != [1, 100, 100] { panic("a group is too long") }

  exercise_rules("Rules in pairs", List.filled_by(50, at => needs(50 + at, at)), sizes: 101)
  exercise_rules("A chain of rules", List.filled_by(99, at => needs(at, at + 1)), sizes: 101)
  exercise_rules("A tree of rules", List.filled_by(99, at => needs(at + 1, at / 2)), sizes: 101)
  exercise_lifting()
  exercise_flyer()

  Console.print("Every page spelled out, under a rule")
  ruled = timed("build", () => Tree(switches(14), pages.root, [needs(3, 11)]))
  ruled_texts =
    timed("fold to text", () => ruled.fold("", (before, label, inside) => before + label + inside))
  if timed("groups", () => ruled_texts.groups()).size != 3 << 12 { panic("a group is missing") }
}
