#!/bin/sh
# Releases programs that use the package, each as a separate project, and checks what they print.
set -eu

package=$(pwd)
scratch=$(mktemp -d)
trap 'rm -rf "$scratch"' EXIT

# Releases the program on standard input, which has to print $2. $1 names its project.
check() (
  cd "$scratch"
  stet new "$1" tool empty > /dev/null < /dev/null
  cd "$1"
  cat > src/main.stet
  stet add "$package" local/chunkplan > /dev/null
  stet release
  printed=$(out/main)
  if [ "$printed" != "$2" ]; then
    printf '%s printed:\n%s\nand not:\n%s\n' "$1" "$printed" "$2" >&2
    exit 1
  fi
)

check one_node 1 <<'END'
import local/chunkplan { Node }

fn main() {
  plan = chunkplan.plan([Node { name: "home", size: 1 }], ["home"])
  Console.print("{plan.chunks.size}")
}
END
