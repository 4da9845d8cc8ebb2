// Postmarks, and the letters that nobody writes in time.
import server/scenarios { kill, move_clock, start, wait }
import ./answers { lines_after }
import ./client { join, log_in, send, with_server }

with scenarios

test "a letter that nobody writes in time becomes a public paradox, and frees its object" {
  with_server(() => {
    join(["ada", "bob"])
    _ = send("ada", "reply 1m Thanks for the [cup].")
    wait(55s)
    expect send("guest", "paradoxes").starts_with("There are no paradoxes.")

    wait(5s)
    paradox = """
      === Paradox: letter 1, 2027-03-01 09:01 UTC ===
      Nobody ever wrote it, and yet:
      ada replies:
        | Thanks for the [cup].
      """
    for line in ["paradoxes", "read 1"] { expect send("guest", line) == paradox }
    for line in ["write 1 A [cup].", "reply 1 ~tea~"] {
      expect send("bob", line)
        .ends_with("Refused: letter 1's postmark has fallen due, and it's a paradox now.")
    }

    expect send("bob", "reply [cup]").contains("Letter 2 is missing.")
  })
}

test "a letter that races its postmark ends on the wall or as a paradox, as its writer is told" {
  with_server(() => {
    join(["ada", "bob"])
    _ = send("ada", "reply 1m [cup]")
    wait(each(59_700ms, 59_850ms, 59_900ms, 60s))
    answer = simulate(only: [], () => send("bob", "write 1 [cup]"))
    wait(3s)

    was_written = answer.starts_with("Your letter fits")
    expect was_written or answer.ends_with("it's a paradox now.")
    expect send("guest", "wall").starts_with("=== Letter 1,") == was_written
    expect send("guest", "paradoxes").starts_with("=== Paradox: letter 1,") == not was_written
    expect send("bob", "reply [cup]").contains("Letter 2 is missing.")
  })
}

test "when the clock jumps past a postmark, its object is free within two seconds" {
  with_server(() => {
    join(["ada", "bob"])
    _ = send("ada", "reply 1h [cup]")
    move_clock(2h)
    wait(2s)
    expect send("bob", "reply [cup]").contains("Letter 2 is missing.")
  })
}

test "postmarks fall due while the server is down, and setting the clock back mends nothing" {
  with_server(() => {
    join(["ada", "bob"])
    for line in ["reply 1h ~rain~", "reply 1h ~snow~", "reply 3h ~hail~"] { _ = send("ada", line) }
    _ = send("bob", "write 2 Sun.")
    kill()
    move_clock(2h)
    start([])
    wait(3s)
    move_clock(-2h)

    log_in("later", "bob")
    expect send("later", "write 1 Sun.").contains("it's a paradox now")
    expect send("later", "paradoxes").count("=== Paradox") == 1
    expect send("later", "write 3 Sun.").starts_with("Your letter fits")
  })
}

test "the paradoxes are in pages of five, in the order that they fell due" {
  with_server(() => {
    join(["ada"])
    for _ in 0..6 {
      _ = send("ada", "reply 1m No ~rain~.")
      wait(1s)
    }

    wait(1m)
    newest = send("ada", "paradoxes")
    expect paradoxes_in(newest) == ["6"]
    expect newest.ends_with("\nThis is page 2 of 2. For another, type paradoxes and its number.")
    expect paradoxes_in(send("ada", "paradoxes 1")) == ["1", "2", "3", "4", "5"]
    expect send("ada", "paradoxes 3") == "Refused: there's no such page. The last is 2."
  })
}

fn paradoxes_in(page: Str) -> List<Text> {
  lines_after("=== Paradox: letter ", page).map(rest => Text(rest.cut(',').0))
}
