#!/bin/sh
# Adds the package to a new program, which runs the README's example and has to pass `stet prove`.
# A `proved require` on any `pub` function, even in core/, would have every such program prove the
# package again. So a function that has one is `internal` or private.
set -eu

package=$PWD
program=$(mktemp -d)
trap 'rm -rf "$program"' EXIT

mkdir "$program/src"
cp package.stet "$program"
sed -n '/^```stet$/,/^```$/p' README.md | grep -v '^```' > "$program/src/main.stet"
cd "$program"
stet add "$package" local/subtotals
test "$(stet run src/main.stet)" = "Belgium: 190
from country and month"
stet prove

# A program's own claim may rest on the package's, which then have to be proved there too.
cat > src/main.stet <<'END'
import local/subtotals { Dimension, SubtotalMap }

fn count_rows(edit sales: SubtotalMap) -> Int {
  claim if succeeds { result >= 0 }

  sales.add_members("place", ["North", "Lille"])
  sales.keep(["region"])
  sales.add(["Lille"], 1)
  sales.move("shop", "Lille", to: "North")
  sales.discard(["region"])
  sales.remove(["Lille"])
  sales.query([]).rows.size + sales.tables().size
}

fn record(edit sales: SubtotalMap, key: [Str], amount: Int) {
  claim if succeeds { sales.get(key) == amount }

  sales.set(key, amount)
}

fn main() {
  var sales = SubtotalMap.new([Dimension { name: "place", levels: ["region", "shop"] }])
  Console.print("{count_rows(edit sales)}")
  record(edit sales, ["Lille"], 2)
}
END
stet prove --thorough
