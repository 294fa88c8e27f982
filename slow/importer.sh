#!/bin/sh
# A program that adds this package has to pass its own proofs, even if its fold steps can panic.
# That broke once, since an importer has to prove each `proved require` here for its own steps.
set -eu

package=$(pwd)
program=$(mktemp -d)
trap 'rm -rf "$program"' EXIT
cd "$program"

stet new . tool empty > /dev/null
stet add "$package" acme/editions > /dev/null
cat > src/main.stet <<'END'
import acme/editions { Dimension, Tree, describe, forbid, node, only }

data Item { name: Text, cents: Int }

// The sum can overflow.
fn add_up(before: Int, item: Item, inside: Int) -> Int { before + item.cents + inside }

fn dollars(cents: u32) -> u32 {
  claim result * 100 <= cents

  cents / 100
}

fn main() {
  plan = Dimension { name: "plan", options: ["free", "pro"] }
  app = only("plan", ["pro"], [node(Item { name: "app", cents: 500 })])
  tree = Tree([plan], node(Item { name: "kettle", cents: 3000 }, [app])).prune().push_down()

  prices = tree.fold(0, add_up)
  for group in prices.groups() {
    Console.print("{dollars(u32(group.answer))}: {group.selections.map(describe).join("; ")}")
  }

  pro = tree.select([("plan", "pro")])
  names = pro.fold("", (before, item, inside) => {
    if item.name.is_empty() { panic("every item has a name") }
    "{before}{item.name} {inside}"
  })

  Console.print(names.distinct()[0].trim())
  Console.print("{prices.selections(3500, 1).size} {pro.edition([]).fold(0, add_up)}")
  Console.print("{prices.select([("plan", "pro")]) == pro.fold(0, add_up)} {names.at([]).size}")

  paid = Tree([plan], tree.root, [forbid("no-free", [("plan", "free")])])
  Console.print("{paid.rules()[0].name} {paid.fold(0, add_up).at([])}")
  Console.print("{paid.prune().lift("no-free").fold(0, add_up).distinct()}")
}
END

stet prove
stet run > printed
diff printed - <<'END'
30: plan=free
35: plan=pro
kettle app
1 3500
true 11
no-free 3500
[3000, 3500]
END
