// What a new player is shown.
import server/scenarios
import ./client { join, send, with_server }

with scenarios

test "the example in the help works as it's written" {
  with_server(() => {
    join(["ada", "bob"])
    help = send("guest", "help").lines().map(line => Text(line.trim()))
    at = help.find_where(line => line.ends_with("For example:")) else panic("there's no example")
    expect send("ada", help[at + 1]).starts_with("Your reply has arrived")
    expect send("bob", help[at + 2]).starts_with("Your letter fits")
  })
}

test "the help gives the rule about 's" {
  with_server(() => {
    expect send("guest", "help").contains(`so ~mother~ also forbids "mother's".`)
  })
}
