#!/bin/sh
# Adds the package to new projects, as README.md says to, and proves and releases a program in each.
# Nothing else sees the package as its users do: an import or a proof can work here and not in their
# deps/.
set -eu

package=$PWD
projects=$(mktemp -d)
trap 'rm -rf "$projects"' EXIT

# Prints README.md's block that has this language, and this number among those.
block() {
  awk -v opening="\`\`\`$1" -v wanted="$2" '
    /^```/ { inside = $0 == opening && ++count == wanted; next }
    inside' "$package/README.md"
}

# Runs a command, and shows what it said only if it fails.
quietly() {
  "$@" > said.txt 2>&1 || { echo "$(basename "$PWD"): $* failed"; cat said.txt; exit 1; }
}

# Makes a project of this name, whose program is the standard input, and goes to its folder.
new_project() {
  mkdir "$projects/$1"
  cd "$projects/$1"
  quietly stet new . tool empty < /dev/null
  quietly stet add "$package" team/scenarios < /dev/null
  if grep -E 'could panic|may not terminate' said.txt; then exit 1; fi
  cat > src/main.stet
}

# Checks that the program on the standard input is released, and then prints these lines.
releases() {
  new_project "$1"
  quietly stet prove
  quietly stet release
  out/main > printed.txt
  printf '%s\n' "$2" | diff - printed.txt
}

releases empty 'Feature: T' <<'END'
import team/scenarios

fn main() { Stdout.write(scenarios.write("T", [])) }
END

for example in 1 2 3; do
  block stet $example > "$projects/example.stet"
  new_project "example$example" < "$projects/example.stet"
  block gherkin $example > expected.txt
  test -s expected.txt
  stet run src/main.stet > printed.txt
  diff expected.txt printed.txt
done
