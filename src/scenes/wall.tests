// Writing a missing letter, and reading it on the wall.
import tasks
import server/scenarios { move_clock, power_loss, start }
import ./answers { lines_after, texts_in }
import ./client { join, log_in, send, wait_for_saves, with_server }

with scenarios

test "a letter that fits its replies goes on the wall, ahead of them" {
  with_server(() => {
    join(["ada", "bob", "cy"])
    _ = send("ada", `reply So "the tide was late"? And no word of ~mother~.`)
    _ = send("bob", "reply Thanks for the [brass key].")
    expect send("guest", "wall").starts_with("The wall is bare.")
    expect send("cy", "write 1,2 The tide was very late, Mother.") == """
      Refused: your letter doesn't fit its replies.
        - letter 1 must say "the tide was late"
        - letter 1 must never mention ~mother~
        - letter 2 must enclose [brass key]
      """

    exchange = """
      === Letters 1 and 2, 2027-03-01 09:00 UTC ===
      cy writes:
        | The tide was late, so here's [a brass key].
      ada replies:
        | So "the tide was late"? And no word of ~mother~.
      bob replies:
        | Thanks for the [brass key].
      """
    expect send("cy", "write 1,2 The tide was late, so here's [a brass key].")
      == "Your letter fits, and goes up on the wall.\n{exchange}"
    for line in ["wall", "read 1", "read 2"] { expect send("guest", line) == exchange }
    for line in ["write 2 [brass key]", "reply 2 ~key~"] {
      expect send("cy", line) == "Refused: letter 2 has been written. It's on the wall."
    }
  })
}

test "replies stay in order on the wall when the clock is set back during a restart" {
  with_server(() => {
    join(["ada", "bob"])
    for line in ["reply one ~x~", "reply two ~x~"] { _ = send("ada", line) }
    power_loss()
    move_clock(-2h)
    start([])
    log_in("later", "ada")
    _ = send("later", "reply 1 three ~x~")
    log_in("later", "bob")
    _ = send("later", "write 1,2 Sun.")
    expect texts_in(send("guest", "wall")) == ["Sun.", "one ~x~", "two ~x~", "three ~x~"]
  })
}

test "the wall is in pages, in the order that its letters were written" {
  with_server(() => {
    join(["ada", "bob"])
    for _ in 0..6 { _ = send("ada", "reply ~rain~") }
    for number in reverse 1..=6 { _ = send("bob", "write {number} Sun.") }

    first_page = lines_after("=== Letter ", send("guest", "wall 1"))
    expect first_page.map(line => line[..1]) == ["6", "5", "4", "3", "2"]
    newest = send("guest", "wall")
    expect newest.starts_with("=== Letter 1,")
    expect newest.ends_with("This is page 2 of 2. For another, type wall and its number.")
    for page in [0, 3] {
      expect send("guest", "wall {page}") == "Refused: there's no such page. The last is 2."
    }
  })
}

test "when two players write one letter at once, only one is accepted" {
  with_server(() => {
    join(["ada", "bob", "cy"])
    _ = send("ada", "reply ~rain~")
    answers = simulate(only: [], () => tasks.map(["bob", "cy"], name => send(name, "write 1 Sun.")))
    expect answers.count(answer => answer.starts_with("Your letter fits")) == 1
    expect answers.has("Refused: letter 1 has been written. It's on the wall.")
  })
}

test "a letter and a reply that it doesn't fit are never both accepted" {
  with_server(() => {
    join(["ada", "bob"])
    _ = send("ada", "reply ~rain~")
    (written, replied) = simulate(
      only: [],
      () => tasks.all(() => send("bob", "write 1 Sun."), () => send("ada", "reply 1 ~sun~")),
    )
    expect written.starts_with("Your letter fits") != replied.starts_with("Your reply joins")
  })
}

// This runs many times, each with a different crash, power loss or disk fault inside `simulate`.
test "whatever fails, a letter completes all of its replies or none, and a confirmed one is kept" {
  with_server(() => {
    join(["ada", "bob"])
    for line in ["reply [cup]", "reply [key]"] { _ = send("ada", line) }
    answer = simulate(() => send("bob", "write 1,2 [cup] [key]"))
    wait_for_saves()

    pages_read = [send("guest", "read 1"), send("guest", "read 2")]
    was_saved = pages_read.all(page => page.starts_with("=== Letters 1 and 2"))
    was_dropped = pages_read.all(page => page.contains(" is missing."))
    expect was_saved or (was_dropped and not answer.starts_with("Your letter fits"))
  })
}
