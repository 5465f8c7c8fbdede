#!/bin/sh
# A program that imports the package has to prove each `proved require` that the generic code meets,
# for its own outcome type. This checks that it can, with a type whose `==` is hard to reason about.
set -eu

package=$PWD
folder=$(mktemp -d)
trap 'rm -rf "$folder"' EXIT

stet new "$folder/app" tool empty
cd "$folder/app"
stet add "$package" local/busyrules
rm -f src/*.tests
cat > src/main.stet <<'PROGRAM'
import local/busyrules {
  Field, Rule, RuleList, Values, find_blockers, front_table, reorder, row_table,
}

type Route = hop(Text, F64) | split(Map<Text, Route>)

fn main() {
  rule = Rule { conditions: [Values.exactly(80)], outcome: Route.hop("east", 0.5), hits: 30 }
  list = RuleList<Route>.new(1, [rule])
  Console.print("{find_blockers(list)[0].list()}")
  Console.print("{reorder(list).list.decide([80]) is none}")
  Console.print("{front_table(list, 2).lookup([80]) is :defer}")
  front = row_table(list, [Field { bits: 16, kind: :prefix }], 2)
  Console.print("{front.lookup([80]) is :defer}")
  Console.print("{front.release(list, 0).lookup([80]) is :defer}")
}
PROGRAM

stet prove
