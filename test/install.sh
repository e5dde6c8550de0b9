#!/bin/sh
# Adds the package to a new project, as README.md says to, and runs its examples there. Nothing else
# sees the package as its users do: an import can work here and not in their deps/.
set -eu

package=$PWD
project=$(mktemp -d)
trap 'rm -rf "$project"' EXIT

# Prints README.md's block that has this language, and this number among those.
block() {
  awk -v opening="\`\`\`$1" -v wanted="$2" '
    /^```/ { inside = $0 == opening && ++count == wanted; next }
    inside' "$package/README.md"
}

cd "$project"
stet new . tool empty > /dev/null
stet add "$package" team/scenarios > added.txt 2>&1 || { cat added.txt; exit 1; }
if grep -E 'could panic|may not terminate' added.txt; then exit 1; fi

for example in 1 2 3; do
  block stet $example > src/main.stet
  block gherkin $example > expected.txt
  test -s expected.txt
  stet run src/main.stet > printed.txt
  diff expected.txt printed.txt
done
