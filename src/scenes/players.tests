// Joining, logging in, what a player can learn of another, and how a connection ends.
import tasks
import server/scenarios { checkpoint, power_loss, send_sigterm, start, wait, write_bytes }
import ./client { join, keep, send, with_server }

with scenarios

test "a player's name and password survive a power failure" {
  with_server(() => {
    join(["ada"])
    power_loss()
    start([])
    expect send("thief", "join Ada another secret")
      == "Refused: that name is taken. If it's yours, use login."
    expect send("later", "LOGIN Ada sealing wax")
      == "Welcome back, ada. No letter is missing. Post a reply, and one will be."
  })
}

test "a wrong name or password closes the connection" {
  with_server(() => {
    join(["ada"])
    for line in ["login ada sealing was", "login bob sealing wax"] {
      answer = write_bytes(line, "{line}\n", 10s)
      expect answer.bytes().contains("Refused: the name or the password is wrong.")
      expect answer.is_closed()
    }
  })
}

test "one player's password doesn't sign in another, even just after it was used" {
  with_server(() => {
    join(["ada"])
    _ = send("bob", "join bob penny black")
    expect send("later", "login bob penny black").starts_with("Welcome back, bob.")
    answer = write_bytes("later", "login ada penny black\nreply ~rain~\n", 10s)
    expect answer.bytes().contains("Refused: the name or the password is wrong.")
    expect answer.is_closed()
    expect send("guest", "letters").starts_with("No letter is missing.")
  })
}

test "a refused join doesn't sign anyone in" {
  with_server(() => {
    join(["ada"])
    _ = send("thief", "join ada penny black")
    for line in ["reply ~rain~", "reply 1 ~rain~", "write 1 Sun.", "mine", "write 1"] {
      expect send("thief", line).starts_with("Refused: that's for correspondents.")
    }
  })
}

// Returns all that bob is sent, while ada has this password, has kept this letter, and is typing it
// again.
fn seen_by_bob(password: Str, typed: Str) -> Text {
  var seen = ""
  with_server(() => {
    join(["bob"])
    _ = send("ada", "join ada {password}")
    for line in ["reply 1m ~rain~", "reply ~snow~", "reply ~hail~"] { _ = send("ada", line) }
    for line in ["reply ~fog~", "write 2 Sun."] { _ = send("bob", line) }
    keep("ada", "4", typed)
    expect send("ada", "write 4\n{typed}").starts_with("Your letter must:")
    wait(1m)

    lines = [
      "letters",
      "read 3",
      "read 4",
      "mine",
      "wall",
      "paradoxes",
      "desk",
      "desk A",
      "send A",
      "write 3\nSun.\n/keep",
      "write 3 A [cup].",
      "reply 4 [cup] ~sun~",
      "join ada penny black",
      "login ada penny black",
    ]
    seen = write_bytes("bob", "{lines.join("\n")}\n", 10s).bytes().utf8_lossy()
  })

  seen
}

test "nothing that a player is sent depends on another's password or draft" {
  seen = seen_by_bob("first class stamp", "Sun.")
  expect seen.contains("the name or the password is wrong")
  expect seen == seen_by_bob("a much longer secret", "Fog, and a [cup].")
}

test "joining takes a plain name and a good password" {
  with_server(() => {
    expect send("a", "join ada") == "Refused: the form is: join NAME PASSWORD"
    expect send("a", "join a*a sealing wax").starts_with("Refused: a name is")
    expect send("a", "join ada wax").starts_with("Refused: a password needs")
    expect send("a", "join ada iloveyou").starts_with("Refused: a password needs")
  })
}

const too_long_password = "Refused: a password can be up to 4,096 bytes long."

test "a password can have 4,096 bytes, and a longer one is told so" {
  with_server(() => {
    expect send("dee", "join dee {"x".repeat(4_097)}") == too_long_password
    expect send("dee", "join dee {"x".repeat(4_096)}").starts_with("Welcome, dee.")
    expect send("later", "login dee {"x".repeat(4_096)}").starts_with("Welcome back, dee.")
  })
}

test "a password of any size, in any kind of character, is accepted or told what's wrong" {
  with_server(() => {
    // Normalizing makes the third of these shorter, and the fourth longer.
    for kind, letter in ["^", "é", "e\u{301}", "\u{958}", "🕯"] {
      most = 4_096 / letter.size
      for count in [3, 8, most, most + 1, 8_900 / letter.size] {
        answer = send("guest", "join p{kind}_{count} {letter.repeat(count)}")
        if count > most {
          expect answer == too_long_password
        } else {
          expect answer.starts_with(
            if count < 8 { "Refused: a password needs 8" } else { "Welcome" }
          )
        }
      }
    }
  })
}

test "when two people join under one name at once, only one gets it" {
  with_server(() => {
    answers =
      simulate(only: [], () => tasks.map_index(2, i => send("{i}", "join ada secret no {i}")))
    expect answers.sorted() == [
      "Refused: that name is taken. If it's yours, use login.",
      "Welcome, ada. No letter is missing. Post a reply, and one will be.",
    ]
  })
}

// ## Connections

test "a first line that isn't a command closes the connection, but a later one is forgiven" {
  with_server(() => {
    expect write_bytes("stranger", "EHLO there\njoin ada sealing wax\n", 10s).is_closed()
    join(["ada"])
    expect send("ada", "hlep") == "Refused: that isn't a command. Type help to see them."
    expect send("ada", "help \u{1b}[2J").starts_with("Refused: a line has to be UTF-8")
    expect send("ada", "\r\nquit\r") == "Goodbye."
  })
}

test "a shutdown doesn't wait for an idle player" {
  with_server(() => {
    join(["ada"])
    since = checkpoint()
    send_sigterm()
    expect since.exit_codes() == [0]
    expect checkpoint().at - since.at < 1000
  })
}
