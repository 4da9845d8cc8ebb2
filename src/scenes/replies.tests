// Posting replies, and listing the letters that they leave missing.
import tasks
import server/scenarios
import ./answers { promised, signed_out }
import ./client { expect_written, join, log_in, send, wait_for_saves, with_server }

with scenarios

test "replies gather on a missing letter, and anyone can read what they require" {
  with_server(() => {
    join(["ada", "bob"])
    expect send("ada", `reply 2h Thanks for the [brass key]. So "the tide was late"?`)
      .starts_with("Your reply has arrived first.\nLetter 1 is missing.")
    expect send("bob", "reply 1 I saw the [brass key]. Nothing about ~Mother~!")
      .starts_with("Your reply joins the others.")
    expect send("guest", "read 1") == """
      Letter 1 is missing. Its postmark is 2027-03-01 11:00 UTC, due in 1h 59m.
      ada replies:
        | Thanks for the [brass key]. So "the tide was late"?
      bob replies:
        | I saw the [brass key]. Nothing about ~Mother~!
      The letter must:
        - enclose [brass key]
        - say "the tide was late"
        - never mention ~Mother~
      """
  })
}

test "a refused reply says why, and takes no number" {
  with_server(() => {
    expect send("guest", "reply ~tide~") == signed_out
    join(["ada"])
    expect send("ada", `reply "low tide" ~tide~`)
      == `Refused: no letter could say "low tide" and never mention ~tide~.`
    expect send("ada", "reply 1 ~tide~") == "Refused: there's no letter 1."
    expect send("ada", "reply ~tide~").contains("Letter 1 is missing.")
  })
}

test "of two contradictory replies posted at once, only one is accepted" {
  with_server(() => {
    join(["ada", "bob"])
    _ = send("ada", "reply ~snow~")
    answers = simulate(
      only: [],
      () => tasks.map(
        [("ada", `reply 1 "rain"`), ("bob", "reply 1 ~rain~")],
        ((name, line)) => send(name, line),
      ),
    )
    expect answers.count(answer => answer.starts_with("Your reply joins")) == 1
    expect answers.has(`Refused: no letter could say "rain" and never mention ~rain~.`)
  })
}

test "when two new letters are promised one object at once, only one gets it" {
  with_server(() => {
    join(["ada", "bob"])
    answers = simulate(only: [], () => tasks.map(["ada", "bob"], name => send(name, "reply [cup]")))
    expect answers.count(answer => answer.starts_with("Your reply has arrived")) == 1
    expect answers.has(promised("cup", 1))
  })
}

test "two replies to one letter can give thanks for the same object" {
  with_server(() => {
    join(["ada", "bob"])
    _ = send("ada", "reply [cup] [a cup]")
    expect send("bob", "reply 1 [the cup]").starts_with("Your reply joins")
  })
}

test "an object with the longest name is promised like any other" {
  with_server(() => {
    join(["ada", "bob"])
    name = "\u{fdfa}".repeat(332)  // Each of these is read as 33 bytes.
    expect send("ada", "reply [{name}a]").starts_with("Your reply has arrived")
    expect send("ada", "reply [{name}b]").starts_with("Your reply has arrived")
    expect send("ada", "reply [{name}a]")
      .ends_with("a] is promised to letter 1, which is still traveling.")
    expect_written("1", "[{name}a]")
  })
}

test "whatever fails, a confirmed reply is kept, with its requirement and its object" {
  with_server(() => {
    join(["ada"])
    _ = send("ada", "reply ~rain~")
    answer = simulate(() => send("ada", "reply 1 Thanks for the [cup]."))
    wait_for_saves()

    page = send("guest", "read 1")
    was_saved = page.contains("| Thanks for the [cup].")
    expect was_saved or not answer.starts_with("Your reply joins")
    expect page.contains("- never mention ~rain~") and page.contains("- enclose [cup]") == was_saved
    log_in("later", "ada")
    expect send("later", "reply [cup]").starts_with(
      if was_saved { "Refused: [cup] is promised to letter 1" } else { "Your reply has arrived" }
    )
  })
}

test "missing letters are listed in pages, the soonest due first" {
  with_server(() => {
    join(["ada", "bob"])
    expect send("guest", "letters").starts_with("No letter is missing.")
    _ = send("ada", "reply 7d [cup]")
    _ = send("bob", `reply 1 [cup] "tea"`)
    for hours in reverse 1..=10 { _ = send("ada", "reply {hours}h ~rain~") }

    expect send("guest", "letters").starts_with("Letter 11, due in 59m 59s, answered by ada, must:")
    expect send("guest", "letters 2") == """
      Letter 1, due in 6d 23h, answered by ada, bob, must:
        - enclose [cup]
        - say "tea"
      This is page 2 of 2. For another, type letters and its number.
      """
  })
}
