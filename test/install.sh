#!/bin/sh
# Adds the package to new projects, as README.md says to, and proves and releases a program in each.
# Nothing else sees the package as its users do: an import or a proof can work here and not in their
# deps/.
set -eu

package=$PWD
projects=$(mktemp -d)
trap 'rm -rf "$projects"' EXIT

# Prints README.md's block that has this language, and this number among those.
block() {
  awk -v opening="\`\`\`$1" -v wanted="$2" '
    /^```/ { inside = $0 == opening && ++count == wanted; next }
    inside' "$package/README.md"
}

# Runs a command, and shows what it said only if it fails.
quietly() {
  "$@" > said.txt 2>&1 || { echo "$(basename "$PWD"): $* failed"; cat said.txt; exit 1; }
}

# Checks that the program on the standard input is released from a new project of this name, and
# then prints these lines.
releases() {
  mkdir "$projects/$1"
  cd "$projects/$1"
  quietly stet new . tool empty < /dev/null
  quietly stet add "$package" team/scenarios < /dev/null
  if grep -E 'could panic|may not terminate' said.txt; then exit 1; fi
  cat > src/main.stet
  quietly stet prove
  quietly stet release
  out/main > printed.txt
  printf '%s\n' "$2" | diff - printed.txt
}

releases empty 'Feature: T' <<'END'
import team/scenarios

fn main() { Stdout.write(scenarios.write("T", [])) }
END

releases expanding 0 <<'END'
import team/scenarios

fn main() { Console.print("{scenarios.fold("T", []).expand().size}") }
END

# The user's project has to rule out each panic in the code that this reaches. README.md's limits say
# that it can't for `write`.
releases no_panics 1 <<'END'
must not panic

import team/scenarios { Case, when }

fn main() {
  steps = [
    when("I send:").with_block(`{count} hats`, ["1"]),
    when("I add:").with_table(["hat"], [["1"]]),
  ]

  Console.print("{scenarios.fold("T", [Case { name: "Buy", steps }]).expand().size}")
}
END

examples=$(grep -c '^```stet$' "$package/README.md")
for example in $(seq "$examples"); do
  block stet "$example" | releases "example$example" "$(block gherkin "$example")"
done

# A program with claims of its own has to prove more of the package. This one makes every call, and
# relies on what README.md says is proved of them.
releases claims 'true true' <<'END'
must only panic explicitly

import team/scenarios { Case, Step, given, then, when }

fn written(cases: [Case]) -> Text {
  claim terminates

  scenarios.write("T", cases, "Hats")
}

fn expanded(cases: [Case]) -> List<Case> {
  claim is_permutation(result, cases)

  scenarios.fold("T", cases).expand()
}

fn sale(count: Text) -> Case {
  steps = [
    given("prices:").with_table(["hat"], [[count]]),
    when("I send:").with_block(`{count} hats`, [count]),
    then("I'm mailed:").with_plain_block("Thanks"),
    Step.new(:outcome, `{count} are sold`, [count]),
  ]

  Case { name: "Buy", steps }
}

fn main() {
  cases = [sale("1"), sale("2")]
  is_same_text = written(cases) == scenarios.fold("T", cases, "Hats").text()
  Console.print("{is_same_text} {expanded(cases) == cases}")
}
END
