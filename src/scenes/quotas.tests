// What one player or one address may do in an hour, or in a second.
import tasks
import server/scenarios { checkpoint, send_sigterm, wait, write_bytes_until }
import ./answers { not_kept }
import ./client { join, keep, send, type_letter, with_server }

with scenarios

test "a player who posts too fast is held back for an hour, and nobody else is" {
  with_server(() => {
    join(["ada", "bob"])
    answers = send("ada", "reply 9 ~rain~\nwrite 9 Sun.\n".repeat(150))
    expect answers.count("there's no letter 9") == 300
    expect send("ada", "reply ~rain~") == "Refused: that's too many in one hour. Try again later."
    expect send("bob", "reply ~rain~").starts_with("Your reply has arrived")
    wait(61m, jumps: 10)
    expect send("ada", "reply ~rain~").starts_with("Your reply has arrived")
  })
}

const address_refusal = "Refused: that's too many from your address in one hour. Try again later."

test "players at one address share 1,000 posts an hour, of any kind, and can still read" {
  with_server(() => {
    names: List<Str> = ["ada", "bob", "cy", "dee", "eve"]
    join(names)
    _ = send("ada", "reply ~rain~")
    posts = "reply no marks\nreply 9 ~rain~\nwrite 9 Sun.\nwrite 1 Rain.\nreply 1 \"rain\"\n"
    answers = tasks.map(names, name => send(name, posts.repeat(50))).join("\n")
    expect answers.count("Refused: ") == 1_250 and answers.count(address_refusal) == 251

    expect send("bob", "letters").starts_with("Letter 1, due in")
    expect send("bob", "write 1").starts_with("Your letter must:")
    expect send("bob", "Sun.\n.") == "{address_refusal}\n{not_kept}"
    join(["fay"])
    expect send("fay", "reply ~snow~") == address_refusal
    wait(58m, jumps: 10)
    expect send("fay", "reply ~snow~") == address_refusal
    wait(3m)
    expect send("fay", "reply ~snow~").contains("Letter 2 is missing.")
  })
}

test "posts past a player's own 300 use none of their address's 1,000" {
  with_server(() => {
    join(["ada", "bob", "cy", "dee"])
    for _ in 0..4 { _ = send("ada", "reply 9 ~rain~\n".repeat(500)) }
    answers = ["bob", "cy", "dee"].map(name => send(name, "reply 9 ~rain~\n".repeat(300)))
    expect answers.map(it => it.count("there's no letter 9")) == [300, 300, 100]
    expect send("ada", "reply ~rain~") == "Refused: that's too many in one hour. Try again later."
  })
}

// Eight posts, which leave the desk empty, and some lines that aren't posts.
const desk_work = """
  write 1
  Sun.
  /keep
  write 1
  Rain.
  .
  desk
  desk B
  amend B 1 More rain.
  insert B 9 Rain.
  address B 1
  send B
  burn A
  burn B

  """

test "each thing that's done at a desk counts as one post, but reading it doesn't" {
  with_server(() => {
    join(["ada", "bob", "cy", "dee"])
    _ = send("ada", "reply ~rain~")
    expect send("bob", desk_work.repeat(30)).count("Draft B is burned.") == 30
    answers = ["bob", "cy", "dee", "ada"].map(name => send(name, "burn E\n".repeat(300)))
    expect answers.map(it => it.count("there's no draft E")) == [60, 300, 300, 99]
  })
}

test "a player who's over their allowance can read their desk, and can't change it" {
  with_server(() => {
    join(["ada", "bob"])
    _ = send("ada", "reply ~rain~")
    keep("bob", "1", "Sun.")
    _ = send("bob", "burn E\n".repeat(299))

    refusal = "Refused: that's too many in one hour. Try again later."
    for line in ["amend A 1 Fog.", "insert A 1 Fog.", "address A 1", "send A", "burn A"] {
      expect send("bob", line) == refusal
    }

    for ending in [".", "/keep"] {
      expect type_letter("bob", "1", "Rain.", ending) == "{refusal}\n{not_kept}"
    }

    expect send("bob", "desk") == "Draft A, for 1: fits."
    expect send("bob", "desk A") == "Draft A, for 1: fits.\n  1 | Sun."
  })
}

test "one address can't go on making names" {
  with_server(() => {
    expect send("guest", "join ada wax\n".repeat(60)).count("a password needs") == 60
    expect send("other", "join ada sealing wax").starts_with("Refused: that's too many")
  })
}

test "one address gets 100 pages of the wall at once, and then 10 a second, on any connections" {
  with_server(() => {
    bare = "The wall is bare."
    expect send("guest", "wall\n".repeat(100)).count(bare) == 100

    since = checkpoint()
    counts = tasks.map_index(5, i => {
      pages_read = write_bytes_until("{i}", "wall\n".repeat(40), 60s, so_far => {
        so_far.bytes().utf8_lossy().count(bare) == 40
      })

      pages_read.bytes().utf8_lossy().count(bare)
    })

    expect counts == [40, 40, 40, 40, 40]
    expect 19_000 <= checkpoint().at - since.at <= 22_000
  })
}

test "a guest who's waiting for the wall holds up neither a player nor a shutdown" {
  with_server(() => {
    expect send("guest", "wall\n".repeat(1_000)).count("The wall is bare.") < 1_000
    since = checkpoint()
    join(["ada"])
    expect send("ada", "reply ~rain~").starts_with("Your reply has arrived")
    expect checkpoint().at - since.at < 1000

    send_sigterm()
    expect since.exit_codes() == [0]
    expect checkpoint().at - since.at < 5000
  })
}
