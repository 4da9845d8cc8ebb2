// These tests run the real main on a simulated network, disk and clock.
import tasks
import server/scenarios { move_clock, power_loss, start }
import ./scenes/answers { promised, signed_out, texts_in }
import ./scenes/client { expect_written, join, log_in, send, wait_for_saves, with_server }

with scenarios

// ## Replies

test "replies gather on a missing letter, and anyone can read what they require" {
  with_server(() => {
    join(["ada", "bob"])
    expect send("ada", `reply 2h Thanks for the [brass key]. So "the tide was late"?`)
      .starts_with("Your reply has arrived first.\nLetter 1 is missing.")
    expect send("bob", "reply 1 I saw the [brass key]. Nothing about ~Mother~!")
      .starts_with("Your reply joins the others.")
    expect send("guest", "read 1") == """
      Letter 1 is missing. Its postmark is 2027-03-01 11:00 UTC, due in 1h 59m.
      ada replies:
        | Thanks for the [brass key]. So "the tide was late"?
      bob replies:
        | I saw the [brass key]. Nothing about ~Mother~!
      The letter must:
        - enclose [brass key]
        - say "the tide was late"
        - never mention ~Mother~
      """
  })
}

test "a refused reply says why, and takes no number" {
  with_server(() => {
    expect send("guest", "reply ~tide~") == signed_out
    join(["ada"])
    expect send("ada", `reply "low tide" ~tide~`)
      == `Refused: no letter could say "low tide" and never mention ~tide~.`
    expect send("ada", "reply 1 ~tide~") == "Refused: there's no letter 1."
    expect send("ada", "reply ~tide~").contains("Letter 1 is missing.")
  })
}

test "of two contradictory replies posted at once, only one is accepted" {
  with_server(() => {
    join(["ada", "bob"])
    _ = send("ada", "reply ~snow~")
    answers = simulate(
      only: [],
      () => tasks.map(
        [("ada", `reply 1 "rain"`), ("bob", "reply 1 ~rain~")],
        ((name, line)) => send(name, line),
      ),
    )
    expect answers.count(answer => answer.starts_with("Your reply joins")) == 1
    expect answers.has(`Refused: no letter could say "rain" and never mention ~rain~.`)
  })
}

test "when two new letters are promised one object at once, only one gets it" {
  with_server(() => {
    join(["ada", "bob"])
    answers = simulate(only: [], () => tasks.map(["ada", "bob"], name => send(name, "reply [cup]")))
    expect answers.count(answer => answer.starts_with("Your reply has arrived")) == 1
    expect answers.has(promised("cup", 1))
  })
}

test "two replies to one letter can give thanks for the same object" {
  with_server(() => {
    join(["ada", "bob"])
    _ = send("ada", "reply [cup] [a cup]")
    expect send("bob", "reply 1 [the cup]").starts_with("Your reply joins")
  })
}

test "an object with the longest name is promised like any other" {
  with_server(() => {
    join(["ada", "bob"])
    name = "\u{fdfa}".repeat(332)  // Each of these is read as 33 bytes.
    expect send("ada", "reply [{name}a]").starts_with("Your reply has arrived")
    expect send("ada", "reply [{name}b]").starts_with("Your reply has arrived")
    expect send("ada", "reply [{name}a]")
      .ends_with("a] is promised to letter 1, which is still traveling.")
    expect_written("1", "[{name}a]")
  })
}

test "whatever fails, a confirmed reply is kept, with its requirement and its object" {
  with_server(() => {
    join(["ada"])
    _ = send("ada", "reply ~rain~")
    answer = simulate(() => send("ada", "reply 1 Thanks for the [cup]."))
    wait_for_saves()

    page = send("guest", "read 1")
    was_saved = page.contains("| Thanks for the [cup].")
    expect was_saved or not answer.starts_with("Your reply joins")
    expect page.contains("- never mention ~rain~") and page.contains("- enclose [cup]") == was_saved
    log_in("later", "ada")
    expect send("later", "reply [cup]").starts_with(
      if was_saved { "Refused: [cup] is promised to letter 1" } else { "Your reply has arrived" }
    )
  })
}

test "missing letters are listed in pages, the soonest due first" {
  with_server(() => {
    join(["ada", "bob"])
    expect send("guest", "letters").starts_with("No letter is missing.")
    _ = send("ada", "reply 7d [cup]")
    _ = send("bob", `reply 1 [cup] "tea"`)
    for hours in reverse 1..=10 { _ = send("ada", "reply {hours}h ~rain~") }

    expect send("guest", "letters").starts_with("Letter 11, due in 59m 59s, answered by ada, must:")
    expect send("guest", "letters 2") == """
      Letter 1, due in 6d 23h, answered by ada, bob, must:
        - enclose [cup]
        - say "tea"
      This is page 2 of 2. For another, type letters and its number.
      """
  })
}

// ## Letters and the wall

test "a letter that fits its replies goes on the wall, ahead of them" {
  with_server(() => {
    join(["ada", "bob", "cy"])
    _ = send("ada", `reply So "the tide was late"? And no word of ~mother~.`)
    _ = send("bob", "reply Thanks for the [brass key].")
    expect send("guest", "wall").starts_with("The wall is bare.")
    expect send("cy", "write 1,2 The tide was very late, Mother.") == """
      Refused: your letter doesn't fit its replies.
        - letter 1 must say "the tide was late"
        - letter 1 must never mention ~mother~
        - letter 2 must enclose [brass key]
      """

    exchange = """
      === Letters 1 and 2, 2027-03-01 09:00 UTC ===
      cy writes:
        | The tide was late, so here's [a brass key].
      ada replies:
        | So "the tide was late"? And no word of ~mother~.
      bob replies:
        | Thanks for the [brass key].
      """
    expect send("cy", "write 1,2 The tide was late, so here's [a brass key].")
      == "Your letter fits, and goes up on the wall.\n{exchange}"
    for line in ["wall", "read 1", "read 2"] { expect send("guest", line) == exchange }
    for line in ["write 2 [brass key]", "reply 2 ~key~"] {
      expect send("cy", line) == "Refused: letter 2 has been written. It's on the wall."
    }
  })
}

test "replies stay in order on the wall when the clock is set back during a restart" {
  with_server(() => {
    join(["ada", "bob"])
    for line in ["reply one ~x~", "reply two ~x~"] { _ = send("ada", line) }
    power_loss()
    move_clock(-2h)
    start([])
    log_in("later", "ada")
    _ = send("later", "reply 1 three ~x~")
    log_in("later", "bob")
    _ = send("later", "write 1,2 Sun.")
    expect texts_in(send("guest", "wall")) == ["Sun.", "one ~x~", "two ~x~", "three ~x~"]
  })
}

test "the example in the help works as it's written" {
  with_server(() => {
    join(["ada", "bob"])
    help = send("guest", "help").lines().map(line => Text(line.trim()))
    at = help.find_where(line => line.ends_with("For example:")) else panic("there's no example")
    expect send("ada", help[at + 1]).starts_with("Your reply has arrived")
    expect send("bob", help[at + 2]).starts_with("Your letter fits")
  })
}

test "the wall is in pages, in the order that its letters were written" {
  with_server(() => {
    join(["ada", "bob"])
    for _ in 0..6 { _ = send("ada", "reply ~rain~") }
    for number in reverse 1..=6 { _ = send("bob", "write {number} Sun.") }

    first_page =
      send("guest", "wall 1").lines().filter_map(line => line.strip_prefix("=== Letter "))
    expect first_page.map(line => line[..1]) == ["6", "5", "4", "3", "2"]
    newest = send("guest", "wall")
    expect newest.starts_with("=== Letter 1,")
    expect newest.ends_with("This is page 2 of 2. For another, type wall and its number.")
    for page in [0, 3] {
      expect send("guest", "wall {page}") == "Refused: there's no such page. The last is 2."
    }
  })
}

test "when two players write one letter at once, only one is accepted" {
  with_server(() => {
    join(["ada", "bob", "cy"])
    _ = send("ada", "reply ~rain~")
    answers = simulate(only: [], () => tasks.map(["bob", "cy"], name => send(name, "write 1 Sun.")))
    expect answers.count(answer => answer.starts_with("Your letter fits")) == 1
    expect answers.has("Refused: letter 1 has been written. It's on the wall.")
  })
}

test "a letter and a reply that it doesn't fit are never both accepted" {
  with_server(() => {
    join(["ada", "bob"])
    _ = send("ada", "reply ~rain~")
    (written, replied) = simulate(
      only: [],
      () => tasks.all(() => send("bob", "write 1 Sun."), () => send("ada", "reply 1 ~sun~")),
    )
    expect written.starts_with("Your letter fits") != replied.starts_with("Your reply joins")
  })
}

// This runs many times, each with a different crash, power loss or disk fault inside `simulate`.
test "whatever fails, a letter completes all of its replies or none, and a confirmed one is kept" {
  with_server(() => {
    join(["ada", "bob"])
    for line in ["reply [cup]", "reply [key]"] { _ = send("ada", line) }
    answer = simulate(() => send("bob", "write 1,2 [cup] [key]"))
    wait_for_saves()

    pages_read = [send("guest", "read 1"), send("guest", "read 2")]
    was_saved = pages_read.all(page => page.starts_with("=== Letters 1 and 2"))
    was_dropped = pages_read.all(page => page.contains(" is missing."))
    expect was_saved or (was_dropped and not answer.starts_with("Your letter fits"))
  })
}
