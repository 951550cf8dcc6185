#!/bin/sh
# Releases a separate project that has a claim of its own, which rests on the package's. That proves
# much of the package again, so it's too slow for test/release.sh. Run it from the package's folder.
set -eu

package=$(pwd)
scratch=$(mktemp -d)
trap 'rm -rf "$scratch"' EXIT

cd "$scratch"
stet new claiming tool empty > /dev/null < /dev/null
cd claiming
cat > src/main.stet <<'END'
import local/chunkplan { Node, Plan, Problem }

fn plan_from_home(nodes: [Node]) -> Plan fails Problem {
  claim if succeeds { every entry in result.entries { entry.extra <= entry.allowance } }

  chunkplan.plan(nodes, ["home"])
}

fn main() {
  nodes = [Node { name: "home", size: 1, deferred: ["shop"] }, Node { name: "shop", size: 1 }]
  chunks = plan_from_home(nodes).chunks
  runs = chunkplan.run_lists(nodes, ["home"]).get("home") else []
  ahead = chunkplan.ahead_lists(nodes, ["home"]).get("home", 1) else []
  Console.print("{chunks.size} {runs.size} {ahead.size}")
}
END

stet add "$package" local/chunkplan > /dev/null
stet release
[ "$(out/main)" = '2 1 1' ]
