#!/bin/sh
# Runs each of README.md's examples in a new project, and compares what it prints with the text that
# follows it there.
set -eu

package=$PWD
project=$(mktemp -d)
trap 'rm -rf "$project"' EXIT

# Prints one of the README's blocks. The arguments are its language, and its position from 1.
block() {
  awk -v fence="\`\`\`$1" -v wanted="$2" '
    /^```/ { is_inside = $0 == fence && ++seen == wanted; next }
    is_inside' "$package/README.md"
}

cd "$project"
stet new . tool empty
stet add "$package" scope/bipartite

count=$(grep -c '^```stet$' "$package/README.md")
for example in $(seq "$count"); do
  block stet "$example" > src/main.stet
  stet run src/main.stet > printed.txt
  block text "$example" | diff - printed.txt
done
