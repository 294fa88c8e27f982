// A kettle's manual, which varies by region, model and plan.
import editions {
  Dimension, Edition, Part, Rule, Tree, choice, describe, forbid, node, only, otherwise, requires,
  when,
}

// Each region's power chapter was written out in full, though they differ by one line.
fn power_chapter(voltage: Str) -> Part<Text> {
  node("Power", [
    node("Use a grounded outlet."),
    node("The kettle needs {voltage}."),
    node("Keep the base dry."),
  ])
}

// Only 8 of the 12 combinations are sold.
fn range_rules() -> List<Rule> {
  [
    forbid("uncertified", [("region", "us"), ("model", "mini")]),
    requires("needs-wifi", [("plan", "pro")], [("model", "max")]),
  ]
}

fn manual() -> Tree<Text> {
  dimensions: List<Dimension> = [
    Dimension { name: "region", options: ["eu", "uk", "us"] },
    Dimension { name: "model", options: ["mini", "max"] },
    Dimension { name: "plan", options: ["free", "pro"] },
  ]

  root = node("Kettle", [
    choice("region", [when(["us"], [power_chapter("120 V")]), otherwise([power_chapter("230 V")])]),
    choice("model", [
      when(["mini"], [node("It holds 0.8 liters.")]),
      when(["max"], [node("It holds 1.7 liters.")]),
    ]),
    only(
      "plan",
      ["pro"],
      [
        node("App", [
          node("Pair it with your phone."),
          only("region", ["eu", "uk"], [node("You can delete your data.")]),
        ]),
      ],
    ),
  ])

  Tree(dimensions, root, range_rules())
}

fn print_part(part: Part<Text>, indent: Str) {
  match part {
    :node(label, children) => {
      Console.print("{indent}{label}")
      for child in children { print_part(child, "{indent}  ") }
    }
    :choice(dimension, alternatives) => for alternative in alternatives {
      if alternative.parts.is_empty() { continue }
      Console.print("{indent}[if {dimension} is {alternative.options.join(" or ")}]")
      for inner in alternative.parts { print_part(inner, "{indent}  ") }
    }
  }
}

fn print_edition(edition: Edition<Text>, indent: Str) {
  Console.print("{indent}{edition.label}")
  for child in edition.children { print_edition(child, "{indent}  ") }
}

// A fold's step. `before` is the answer for the earlier siblings, and `inside` for the children.
fn list_chapters(before: Text, line: Text, inside: Text) -> Text {
  if line.ends_with(".") { return before }
  chapter = if inside.is_empty() { line } else { "{line} ({inside})" }
  if before.is_empty() { chapter } else { "{before}, {chapter}" }
}

fn main() {
  written = manual()
  tree = written.push_down()
  Console.print(
    "Pushing the choices down leaves {tree.node_count()} of {written.node_count()} nodes:"
  )
  print_part(tree.root, "  ")

  Console.print("\nThe American manuals, which the rules leave just one model:")
  american = tree.select([("region", "us")])
  print_part(american.root, "  ")

  Console.print("\nOne of those:")
  print_edition(american.edition([("plan", "free")]), "  ")

  Console.print("\nAn American mini:")
  _ = american.select([("model", "mini")]) catch problem { Console.print("  {problem}") }

  Console.print("\nThe longest line in each of the 8 editions:")
  widths = tree.fold(0, (before, line, inside) => max(line.size, max(before, inside)))
  for group in widths.groups() {
    Console.print("  {group.answer} columns: {group.selections.map(describe).join("; ")}")
  }

  Console.print("\nTheir chapters:")
  for group in tree.fold("", list_chapters).groups() {
    Console.print("  {group.answer}: {group.selections.map(describe).join("; ")}")
  }
}
