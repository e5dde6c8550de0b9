import system { FakeStdout }

test "the demo prints its feature file" with Stdout = FakeStdout.new() {
  _ = main()
  expect Stdout.out.utf8_lossy() == `
    Feature: Cash withdrawals

      Background:
        Given a cash machine with a daily limit of 300
        And a valid card

      @cash
      Scenario Outline: Withdrawing <case>
        Given a balance of <balance>
        When I ask for <amount> euros
        Then I get <amount> euros
        And my balance is <new balance>

        Examples:
          | case                 | balance | amount | new balance |
          | a little             | 100     | 20     | 80          |
          | from a large balance | 5000    | 250    | 4750        |

        @boundary
        Examples:
          | case                 | balance | amount | new balance |
          | all that I have      | 100     | 100    | 0           |

      @cash
      Scenario Outline: Asking for more than <case>
        Given a balance of <balance>
        When I ask for <amount> euros
        Then I get no cash
        And the screen says "<message>"

        Examples:
          | case      | balance | amount | message                 |
          | I have    | 100     | 150    | Only 100 available      |
          | the limit | 5000    | 301    | Limit is 300 \| Call us |

    `
}
