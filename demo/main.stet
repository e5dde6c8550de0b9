// Runs a small cash machine on some inputs, and prints what it did as a feature file.

import scenarios { Case, Step, given, then, when }

const daily_limit = 300

type Outcome = paid(Int) | refused(Text)

fn withdraw(balance: Int, amount: Int) -> Outcome {
  if amount > daily_limit { return :refused("Limit is {daily_limit} | Call us") }
  if amount > balance { return :refused("Only {balance} available") }
  :paid(balance - amount)
}

fn record(name: Str, balance: Int, amount: Int, take tags: List<Text> = []) -> Case {
  steps: List<Step> = [
    given(`a cash machine with a daily limit of {limit}`, ["{daily_limit}"]),
    given("a valid card"),
    given(`a balance of {balance}`, ["{balance}"]),
    when(`I ask for {amount} {currency}`, ["{amount}", "euros"]),
  ]

  outcomes = match withdraw(balance, amount) {
    :paid(left) => [
      then(`I get {amount} {currency}`, ["{amount}", "euros"]),
      then(`my balance is {new balance}`, ["{left}"]),
    ]
    :refused(message) => [then("I get no cash"), then(`the screen says "{message}"`, [message])]
  }

  Case { name, tags: ["cash"] + tags, steps: steps + outcomes }
}

fn main() {
  cases = [
    record("Withdrawing a little", 100, 20),
    record("Asking for more than I have", 100, 150),
    record("Withdrawing all that I have", 100, 100, ["boundary"]),
    record("Asking for more than the limit", 5000, 301),
    record("Withdrawing from a large balance", 5000, 250),
  ]

  Stdout.write(scenarios.write("Cash withdrawals", cases))
}
