// Writes features that are very large in each direction, where work that's quadratic would take
// hours, and checks their sizes and their last lines.

import scenarios { Case, given, then, when }

const size = 100_000

fn many_rows() -> List<Case> {
  List.filled_by(size, n => {
    steps = [
      given("a shop"),
      given(`{stock} hats`, ["{n + 1}"]),
      when(`{who} buys {count}`, ["buyer {n % 7}", "1"]),
      then(`{left} are left`, ["{n}"]),
    ]

    Case { name: "Sale {n}", tags: ["shop", "day{n % 10}"], steps }
  })
}

fn many_outlines() -> List<Case> {
  List.filled_by(size, n => Case {
    name: "Sale",
    steps: [when("shop {n / 2} sells \{n}", ["{n}"])],
  })
}

fn many_tags() -> List<Case> {
  List.filled_by(size, n => Case { name: "Sale", tags: ["t{n}"], steps: [when(`{n}`, ["{n}"])] })
}

fn many_columns() -> List<Case> {
  List.filled_by(2, row => {
    opening = List.filled_by(size, n => given("shelf {n}"))
    Case { name: "Sale", steps: opening + List.filled_by(size, n => when(`{n}`, ["{n + row}"])) }
  })
}

fn long_values() -> List<Case> {
  ["<", "|"].map(c => Case { name: "Sale", steps: [when(`{text}`, [c.repeat(size * 50)])] })
}

fn check(name: Str, cases: [Case], line_count: Int, ending: Str) {
  started = Clock.monotonic()
  text = scenarios.write(name, cases)
  Console.print("{name}: {text.size.with_commas()} bytes in {Clock.monotonic() - started}")
  if text.count("\n") != line_count { panic("{name} has {text.count("\n")} lines") }
  if not text.ends_with(ending) { panic("{name} ends with {text.last_bytes(80)}") }
}

fn main() {
  check("rows", many_rows(), 10 + 10 * 4 + size, "| 99999 | 100000 | buyer 4 | 99999 |\n")
  check("outlines", many_outlines(), 1 + size / 2 * 8, "| 99998 |\n      | 99999 |\n")
  check(
    "tags",
    many_tags(),
    4 + size * 5,
    "@t99999\n    Examples:\n      | n     |\n      | 99999 |\n",
  )
  check("columns", many_columns(), 10 + size * 2, "| 99999   | 100000   |\n")
  check("values", long_values(), 9, `\|\| |` + "\n")
}
