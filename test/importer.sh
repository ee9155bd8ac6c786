#!/bin/sh
# Adds the package to a new program, which runs the README's examples and has to pass `stet prove`.
# A `proved require` on any `pub` function, even in core/, would have every such program prove the
# package again. So a function that has one is `internal` or private.
set -eu

package=$PWD
folder=$(mktemp -d)
trap 'rm -rf "$folder"' EXIT

# Makes the README's first or second example the program.
use_example() {
  awk -v wanted="$1" '/^```$/ { on = 0 } on; /^```stet$/ { on = ++seen == wanted }' \
    "$package/README.md" > src/main.stet
}

# These are the README's own commands.
cd "$folder"
stet new dashboard tool empty
cd dashboard
stet add "$package" local/subtotals
use_example 2
test "$(stet run)" = "cost 25 over 1"
use_example 1
test "$(stet run)" = "Belgium: 190
from country and month"
stet prove

# It can prove that the example never panics, once that doesn't index a row's labels.
sed 's/^fn main() {/&\n  claim never panics\n/; s/labels\[0\]/labels.join(" ")/' src/main.stet > edited
mv edited src/main.stet
stet prove --thorough

# A program's own claim may rest on the package's, which then have to be proved there too.
cat > src/main.stet <<'END'
import local/subtotals { Dimension, Filter, SubtotalMap }

fn count_rows(edit sales: SubtotalMap) -> Int {
  claim if succeeds { result >= 0 }
  claim never panics

  sales.add_members("place", ["North", "Lille"])
  sales.keep(["region"])
  sales.add(["Lille"], 1)
  sales.move("shop", "Lille", to: "North")
  sales.discard(["region"])
  sales.remove(["Lille"])
  sales.query([]).rows.size + sales.tables().size
}

fn record(edit sales: SubtotalMap, key: [Str], amount: Int) {
  claim if succeeds { sales.get(key) == amount }
  claim never panics

  sales.set(key, amount)
}

fn look_up(sales: SubtotalMap, level: Str, member: Str, filters: [Filter]) -> i128? {
  claim never panics

  _ = (sales.members(level), sales.parent(level, member), sales.get([member]), sales.entry_count())
  sales.query([level], filters).sum_of([member])
}

fn count_costs(edit sales: SubtotalMap, key: [Str]) -> Int? {
  claim never panics

  sales.add_measure("cost")
  sales.set_amounts(key, [("cost", 1)])
  sales.add_amounts(key, [("amount", 1), ("cost", 1)])
  sales.scale("cost", 103, 100)
  sales.clear_amounts(key, ["amount"])
  _ = (sales.measures(), sales.get_amounts(key))
  answer = sales.query([])
  sales.drop_measure("cost")
  answer.tally_of([], "cost")?.count
}

fn main() {
  var sales = SubtotalMap.new([Dimension { name: "place", levels: ["region", "shop"] }])
  Console.print("{count_rows(edit sales)}")
  record(edit sales, ["Lille"], 2)
  _ = look_up(sales, "shop", "Lille", [])
  _ = count_costs(edit sales, ["Lille"])
}
END
stet prove --thorough
