// Pushing down shares sections, even if equal nodes are repeated between them.
import editions { Dimension, Part, Tree, choice, node, when }
import random { Rng }
import ./model { expect_tidy_version }
import ./samples { leaves, outline }

// A manual with one choice, which has these parts for each region.
fn manual(bodies: [(Text, List<Part<Text>>)]) -> Tree<Text> {
  region = Dimension { name: "region", options: bodies.map(body => body.0) }
  Tree([region], node("Manual", [choice("region", bodies.map(body => when([body.0], body.1)))]))
}

fn each_followed_by(separator: Part<Text>, parts: [Part<Text>]) -> List<Part<Text>> {
  parts.flat_map(part => [copy part, copy separator])
}

// How many of a part's nodes have this label.
fn copies(part: Part<Text>, wanted: Str) -> Int {
  match part {
    :node(label, children) => Int(label == wanted) + children.sum(child => copies(child, wanted))
    :choice(_, alternatives) => alternatives.sum(each => each.parts.sum(own => copies(own, wanted)))
  }
}

fn chapters(region: Str) -> List<Part<Text>> {
  List.filled_by(20, at => {
    node<Text>(
      "chapter {at}",
      List.filled_by(50, line => node<Text>("{at}.{line}")) + leaves(region),
    )
  })
}

test "page breaks don't stop chapters from being shared" {
  (eu, us) = (chapters("eu"), leaves("notice") + chapters("us"))
  expect manual([("eu", copy eu), ("us", copy us)]).push_down().node_count() == 1062

  page_break = node<Text>("page break")
  tree =
    manual([("eu", each_followed_by(page_break, eu)), ("us", each_followed_by(page_break, us))])
  expect (tree.node_count(), tree.push_down().node_count()) == (2123, 1083)
  expect_tidy_version(tree.push_down(), tree)
}

fn sections(region: Str) -> List<Part<Text>> {
  ["Power", "Care"].map(
    topic => node<Text>("section", leaves("{topic} {topic}Text {topic}{region}"))
  )
}

test "page breaks don't stop sections that have one label from being shared" {
  tree = manual([
    ("eu", each_followed_by(node("break"), sections("EU"))),
    ("us", each_followed_by(node("break"), leaves("notice") + sections("US"))),
  ])
  made = tree.push_down()
  expect (tree.node_count(), made.node_count()) == (23, 15)
  for label in ["Power", "PowerText", "Care", "CareText"] { expect copies(made.root, label) == 1 }
  expect_tidy_version(made, tree)
}

test "repeated nodes are shared in place of a section that would save less" {
  breaks = leaves("break break break break")
  tree = manual([
    ("eu", [node<Text>("Note", leaves("Text CE"))] + breaks),
    ("us", breaks + [node<Text>("Note", leaves("Text FCC"))]),
  ])
  expect (tree.node_count(), tree.push_down().node_count()) == (15, 11)
  expect outline(tree.push_down())
    == "Manual(region<eu: Note(Text CE) | us:> break break break break "
      + "region<eu: | us: Note(Text FCC)>)"
}

type Style = own_label | own_heading | translated_heading
type Separator = page_break | ornament | footer_by_region

// Each section has 30 lines that are the same in every region, and most end with one that isn't.
fn random_sections(style: Style, count: Size, region: Str, edit rng: Rng) -> List<Part<Text>> {
  List.filled_by(count, at => {
    lines = List.filled_by(30, line => node<Text>("{at}.{line}"))
    last = if rng.below(4) == 0 { leaves("") } else { leaves(region) }
    match style {
      :own_label => node<Text>("chapter {at}", lines + last)
      :own_heading => node<Text>("section", lines + last)
      :translated_heading => node<Text>("chapter {at}", leaves("{region}{at}") + lines + last)
    }
  })
}

test "whatever is repeated between them, sections are shared by the regions that have them" (
  seed: u64,
) {
  var rng = random.new(seed), bodies = List<(Text, List<Part<Text>>)>()
  (style, separator) = (Style.all[rng.below(3)], Separator.all[rng.below(3)])
  (count, related, unrelated) = (2 + rng.below(5), 2 + rng.below(2), rng.below(3))
  for at in 0..related + unrelated {
    region = "region{at}"
    var pieces = random_sections(style, if at < related { count } else { 0 }, region, edit rng)
    for notice in 0..rng.below(4) {
      pieces.insert(rng.below(pieces.size + 1), node("notice {notice} for {region}"))
    }

    between: Part<Text> = match separator {
      :page_break => node("page break")
      :ornament => node("ornament", leaves("star"))
      :footer_by_region => node("footer", leaves("page {region}"))
    }

    bodies.push(
      (region, pieces.flat_map(piece => [copy piece] + List.filled(1 + rng.below(2), between)))
    )
  }

  if rng.below(2) == 0 {
    for edit body in bodies { body.1.insert(0, node("title")) }
  }

  rng.shuffle(edit bodies)
  tree = manual(bodies)
  made = tree.push_down()
  for at in 0..count { expect copies(made.root, "{at}.0") == 1 }
  expect_tidy_version(made, tree)
}
