#!/bin/sh
# Adds the package to a new project, as README.md says to, and runs the example there. Nothing else
# sees the package as its users do: an import can work here and not in their deps/.
set -eu

package=$PWD
project=$(mktemp -d)
trap 'rm -rf "$project"' EXIT

# Prints README.md's block in this language.
block() { sed -n "/^\`\`\`$1\$/,/^\`\`\`\$/p" "$package/README.md" | grep -v '^```'; }

cd "$project"
stet new . tool empty > /dev/null
stet add "$package" team/scenarios > added.txt 2>&1 || { cat added.txt; exit 1; }
if grep -E 'could panic|may not terminate' added.txt; then exit 1; fi

block stet > src/main.stet
block gherkin > expected.txt
stet run src/main.stet > printed.txt
diff expected.txt printed.txt
