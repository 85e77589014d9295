#!/bin/sh
# An importer whose own claim rests on the package's has to prove those again for its own types, and
# can't add a step to them. This checks that one with keys of Text can.
set -eu

package=$PWD
project=$(mktemp -d)
trap 'rm -rf "$project"' EXIT
cd "$project"

stet new . tool empty > /dev/null
stet add "$package" me/ladder > /dev/null

cat > src/main.stet <<'END'
import me/ladder { Entry, Ladder, Settings }

type Prices = Ladder<Text, Int, List<Int>>

fn build(entries: [Entry<Text, Int>]) -> List<Int> { entries.map(entry => entry.value).sorted() }

fn tune(edit prices: Prices, settings: Settings) {
  claim prices.get("tea") == (old prices).get("tea") and prices.settings == settings

  prices.change_settings(settings)
}

fn main() {
  var prices = Prices.new(build)
  prices.put("tea", 3)
  tune(edit prices, Settings { buffer_size: 1 })
  Console.print("{prices.report()}")
}
END

stet prove
