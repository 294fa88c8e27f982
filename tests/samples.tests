// Helpers for writing small trees and reading their editions.
import editions { Dimension, Edition, Part, Tree, node }

pub fn market() -> List<Dimension> {
  [
    Dimension { name: "region", options: ["eu", "uk", "us"] },
    Dimension { name: "model", options: ["mini", "max"] },
    Dimension { name: "plan", options: ["free", "pro"] },
  ]
}

pub fn tree_of(root: Part<Text>) -> Tree<Text> { Tree(market(), root) }

// A node without children for each word.
pub fn leaves(words: Str) -> List<Part<Text>> { words.words().map(word => node<Text>(word)) }

// Writes an edition as in "a(b c)".
pub fn written(edition: Edition<Text>) -> Text {
  if edition.children.is_empty() { return edition.label }
  "{edition.label}({edition.children.map(written).join(" ")})"
}
