#!/bin/sh
# Releases programs that use the package, each as a separate project, and checks what they print.
set -eu

package=$(pwd)
scratch=$(mktemp -d)
trap 'rm -rf "$scratch"' EXIT

# Releases the program on standard input, which has to print $2. $1 names its project.
check() (
  cd "$scratch"
  stet new "$1" tool empty > /dev/null < /dev/null
  cd "$1"
  cat > src/main.stet
  stet add "$package" local/chunkplan > /dev/null
  stet release
  printed=$(out/main)
  if [ "$printed" != "$2" ]; then
    printf '%s printed:\n%s\nand not:\n%s\n' "$1" "$printed" "$2" >&2
    exit 1
  fi
)

check one_node 1 <<'END'
import local/chunkplan { Node }

fn main() {
  plan = chunkplan.plan([Node { name: "home", size: 1 }], ["home"])
  Console.print("{plan.chunks.size}")
}
END

# Prints the lines of README.md's nth block of this language.
readme_block() {
  awk -v start="\`\`\`$1" -v wanted="$2" '
    $0 == "```" { is_inside = 0 }
    is_inside { print }
    $0 == start && ++count == wanted { is_inside = 1 }
  ' README.md
}

shown=$(readme_block text 1)
readme_block stet 1 | check readme "$shown"

# With the ahead lists example at the end of its main, it makes every kind of call.
{
  readme_block stet 1 | sed '$d'
  readme_block stet 2 | sed 's/^/  /'
  echo '}'
} | check readme_ahead "$shown
help"

# A release only looks at the code that its program reaches, so each kind is also tried alone.
check run_lists home <<'END'
import local/chunkplan { Node }

fn main() {
  lists = chunkplan.run_lists([Node { name: "home", size: 1 }], ["home"])
  for name in lists.get("home") else [] { Console.print(name) }
}
END

check ahead_lists 1 <<'END'
import local/chunkplan { Node }

fn main() {
  nodes = [Node { name: "home", size: 1, deferred: ["shop"] }, Node { name: "shop", size: 1 }]
  lists = chunkplan.ahead_lists(nodes, ["home"])
  for chunk in lists.get("home", 1) else [] { Console.print("{chunk}") }
}
END
