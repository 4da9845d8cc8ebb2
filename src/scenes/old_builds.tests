// The data folders that older builds saved, which are in test/old_data, and what each one holds.
import server/scenarios { move_clock, start, write_file }
import ../main
import ./client { address }

// These are from the oldest to the newest. All were saved on 2027-01-07, and the replies are ada's.
pub type OldData =
  // The first build, of commit 9c4785c, took ʼ for a letter.
  //   1  Thanks for [fatherʼs watch].
  //   2  No ~donʼt~.
  //   3  [сімʼя], [ŉ boek], and two objects with U+0301: one before "key", and one by itself
  //   4  "I don't", but no ~donʼt~ and no ~canʼt~
  //   5  [motherʼs ring]
  //   6  [mother's ring]
  //   7  No ~ʼ~
  //   8  No ~wonʼt~, which ben wrote as: I won't.
  //   9  "I don't" ~donʼt~, which became a paradox
  | first_build
  // The same build read ŀ, U+0140, as part of a word.
  //   1  No ~coŀlecció~.
  | first_build_middle_dot
  // This is from before currency signs were words, and before there were desks.
  //   1  "You owe me £5", and thanks for the [£5 note].
  //   2  Thanks for [a €].
  //   3  Thanks for [the €].
  //   4  Thanks for the [$ a day], and not ~a~ word of ~£6~.
  //   5  "A ¥5 fine", which became a paradox
  | before_currency
  // This is from before 's counted. That build ran in a test so that bob could log in here, since
  // a test can't check a real password hash.
  //   1  No ~mother~?, which bob wrote as: Mother's well.
  //   2  No ~mother~?, for which bob kept the draft: Mother's ill.
  //   3  So "mother's well", but no ~mother~ and no ~father~?
  //   4  Thanks for the [cat's cradle]. A second reply: No ~cat~?
  //   5  So "father's well".
  //   6  "It's lost", and you never mention ~it~. This became a paradox.
  | before_possessives
  // The build of commit 38f5bdf opened `first_build`. It saved letters 1 to 6 again, each with the
  // further reply ~rain~, and accepted the first reply a second time as letter 10.
  | first_build_reopened
  // The build of commit 38f5bdf told İ and ı from i.
  //   1  So "İyi geceler", and no ~iyi~.
  //   2  Thanks for the [İz].
  //   3  Thanks for the [iz].
  //   4  No ~İzmir~.
  //   5  "İyi ki", [İpek], no ~iyi~, no ~kır~
  //   6  "İzmir's bay", but no ~izmir~
  | before_turkish

const files = embed "../../test/old_data/"

// Starts today's server on the data, on the morning after it was saved.
pub fn with_old_data(saved: OldData, scenario: fn()) {
  scenarios.run(main.main, autostart: false, () => {
    for (path, contents) in files {
      name = path.strip_prefix("{saved.name}/") else continue
      write_file("data/{name}", contents)
    }

    move_clock(-24h * 52)
    start(["--listen", address])
    scenario()
  })
}
