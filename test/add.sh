#!/bin/sh
# Adds the package to a new project, as a user would. They mustn't be told of an unproved guard or a
# loop that may not end, and their own proof mustn't have to go through the package's claims.
set -eu

package=$PWD
project=$(mktemp -d)
trap 'rm -rf "$project"' EXIT

# Says why, and fails, if the report in $1 matches the pattern in $2.
refuse() {
  printf '%s\n' "$1"
  if printf '%s\n' "$1" | grep -Eq "$2"; then echo "That shouldn't say: $2" >&2; exit 1; fi
}

report=$(stet check bipartite.stet 2>&1)
refuse "$report" 'needs? claims'

cd "$project"
stet new . tool empty
report=$(stet add "$package" scope/bipartite 2>&1)
refuse "$report" 'unproved|may not terminate'

cat > src/main.stet <<'END'
import scope/bipartite { Builder }

fn main() {
  var rota = Builder<Text, (Int, Bool)>.new()
  rota.link("ann", (Env.args().size, true))
  Console.print("{rota.graph().structure().blocks.size}")
  Console.print("{rota.graph().settle([1]).reason_for_left(0) is none}")
  Console.print("{rota.graph().largest_pairing_keeping([(0, 0)]).dropped.size}")
  Console.print("{rota.graph().settle_keeping([(0, 0)]).pairing.dropped.size}")
}
END

stet prove
