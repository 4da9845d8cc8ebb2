// What a new player is shown.
import server/scenarios
import ./answers { texts_in }
import ./client { expect_written, join, send, with_server }

with scenarios

test "the first exchange in README.md works as it's written" {
  replies: List<Text> = [
    `Thanks for the [brass key]. So "the tide was late", was it?`,
    `You say "the goat is innocent". We shall see.`,
    "And not one word about ~mother~!",
  ]
  letter = "The tide was late, but the goat is innocent. Here's the [brass key]."
  with_server(() => {
    join(["ada", "bob"])
    for line in ["reply {replies[0]}", "reply 2h {replies[1]}", "reply 1 {replies[2]}"] {
      expect send("ada", line).starts_with("Your reply")
    }

    expect send("bob", "letters") == """
      Letter 2, due in 1h 59m, answered by ada, must:
        - say "the goat is innocent"
      Letter 1, due in 23h 59m, answered by ada, must:
        - enclose [brass key]
        - say "the tide was late"
        - never mention ~mother~
      """
    expect_written("1,2", letter)
    expect texts_in(send("bob", "wall")) == [Text(letter)] + replies
  })
}

test "the example in the help works as it's written" {
  with_server(() => {
    join(["ada", "bob"])
    help = send("guest", "help").lines().map(line => Text(line.trim()))
    at = help.find_where(line => line.ends_with("For example:")) else panic("there's no example")
    expect send("ada", help[at + 1]).starts_with("Your reply has arrived")
    expect send("bob", help[at + 2]).starts_with("Your letter fits")
  })
}

test "the help gives the rule about 's" {
  with_server(() => {
    expect send("guest", "help").contains(`so ~mother~ also forbids "mother's".`)
  })
}
