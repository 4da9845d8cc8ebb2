// What players are told of the post, as it happens and when they come back.
import server/scenarios { wait }
import ./client { expect_written, join, listen, send, with_server }

with scenarios

test "players hear what others do as it happens, but not what they did or what came before" {
  with_server(() => {
    join(["ada"])
    _ = send("ada", "reply 1m ~rain~")
    join(["bob"])
    expect listen("ada") == "" and listen("bob") == ""

    _ = send("ada", "reply ~snow~")
    expect listen("bob") == "* Letter 2 is missing: ada has replied to it."
    _ = send("ada", "reply 2 ~hail~")
    expect listen("bob") == "* Letter 2 has another reply, from ada."
    _ = send("bob", "write 2 Sun.")
    expect listen("ada") == "* Letter 2 turned up, written by bob."

    wait(6m)  // A guest would be disconnected by now.
    for name in ["ada", "bob"] {
      expect listen(name) == "* Letter 1 never came. It's a paradox now."
    }
  })
}

test "a player who comes back can see what became of their replies" {
  with_server(() => {
    join(["ada", "bob"])
    expect send("ada", "mine") == "You haven't replied to anything yet."
    for line in ["reply ~rain~", "reply 1m ~snow~", "reply 2 ~hail~"] { _ = send("ada", line) }
    for line in ["write 1 Sun.", "reply 2h ~fog~", "reply ~mist~"] { _ = send("bob", line) }
    _ = send("ada", "reply 3 ~dew~")
    wait(1m)

    expect send("later", "login ada sealing wax")
      == "Welcome back, ada. 2 letters are missing. Type letters to see them."
    expect send("later", "mine") == """
      Letter 3 is missing, and due in 1h 58m.
      Letter 2 never came, and is a paradox.
      Letter 1 was written by bob.
      """
  })
}

test "a newcomer is told what's missing, and mine lists a player's newest 30 letters" {
  with_server(() => {
    join(["ada", "bob"])
    _ = send("ada", "reply No ~rain~.")
    expect send("cy", "join cy sealing wax")
      == "Welcome, cy. One letter is missing. Type letters to see it."
    expect_written("1", "Sun.")
    for number in 2..=31 {
      _ = send("ada", "reply No ~rain~.")
      expect_written("{number}", "Sun.")
    }

    expect send("ada", "mine")
      == List.filled_by(30, i => "Letter {31 - i} was written by bob.").join("\n")
    expect send("bob", "mine") == "You haven't replied to anything yet."
  })
}
