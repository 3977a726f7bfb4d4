#!/bin/sh
# Adds the package to a new project, and releases that. An importer checks the generic code again,
# for its own types of item, so this can fail when all else passes.
set -eu
package=$(cd "$(dirname "$0")/.." && pwd)
work=$(mktemp -d)
trap 'rm -rf "$work"' EXIT
stet new "$work/app" tool empty > /dev/null
cd "$work/app"
rm -f src/*.tests

stet add "$package" local/reorder > ../added 2>&1 || { cat ../added; exit 1; }
if grep -E 'could panic|may not terminate' ../added; then exit 1; fi

cat > src/main.stet <<'END'
import local/reorder

data Talk { room: Int, title: Text }
type Topic = single(Int) | group(List<Topic>)

fn main() {
  letters = reorder.merge(["a", "b", "c"], ["b", "c", "a"], ["a", "b", "x", "c"])
  Console.print(letters.order.join(""))
  talk = Talk { room: 1, title: "Opening" }
  Console.print("{reorder.merge([talk], [talk], []).order.size}")
  topic = Topic.group([:single(1)])
  Console.print("{reorder.merge([], [topic], [topic]).order.size}")
  undone = reorder.settle(["a", "b", "c"], ["b", "c", "a"], ["a", "b", "x", "c"], [
    reorder.Choice { item: "a", list: :base },
  ])
  Console.print(undone.order.join(""))
  Console.print("{reorder.settle([talk], [talk], [talk], []).order.size}")
  Console.print("{reorder.settle([topic], [], [topic], []).order.size}")
  dropped = reorder.merge(["a", "b", "c", "d", "e"], ["c", "d", "e", "a", "b"], ["c", "d", "e"])
  for entry in reorder.conflicts_by_block(dropped) { Console.print(entry.items.join("")) }
  Console.print("{reorder.conflicts_by_block(reorder.merge([talk], [talk], [])).size}")
  Console.print("{reorder.conflicts_by_block(reorder.merge([], [topic], [topic])).size}")
}
END

# An importer would have to prove any `proved require` on a `pub fn`, and all that it rests on, which
# takes a minute. So the helpers are `internal`.
stet release > ../released 2>&1 || { cat ../released; exit 1; }
if grep "^Proved .* claims" ../released; then exit 1; fi
test "$(out/main | tr '\n' ' ')" = "bxca 0 1 abxc 1 0 ab 0 0 "
