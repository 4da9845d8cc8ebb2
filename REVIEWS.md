# Reviews

The five bugs below have since been fixed. The points for the owner stay as they are.

## 2027-01-07, of commit 2586105

I played against the built server, and found two bugs. Both are narrow.

### Bugs

**1. Upgrading from the first build can leave a letter that nobody can write.** It takes a letter
that's still traveling, and a mark with the apostrophe ʼ (U+02BC), which Ukrainian keyboards type.

- Input: on the build of commit 9c4785c, ada sends `reply Thanks for [fatherʼs watch].` and
  `reply No ~donʼt~.` Today's build is started on that data. Bob sends
  `write 1 Here is [fatherʼs watch].` and `write 2 I donʼt.` Ada sends her first reply again.
- Right answer: letter 1 is accepted, as such a letter was on the old build, and letter 2 is
  refused. While letter 1 travels, the repeated reply is refused. These are rules 1 to 3 in
  NOTES.md, and README.md says that data from older builds opens as it is.
- What it did: letter 1 is refused with `letter 1 must enclose [fatherʼs watch]`, and so it is with
  ' or ’, so it can only become a paradox. Letter 2 goes on the wall, above "No ~donʼt~." The
  repeated reply is accepted, and `letters` shows two letters that must enclose `[fatherʼs watch]`.
- `[сімʼя]` can't be enclosed either, nor can an old object with ŉ or with an accent that has no
  letter. The same trials found nothing wrong with data from cfbf93f or 762cba8.

**2. Case counts for the Turkish İ and ı.**

- Input: `reply ~istanbul~` with `write 1 İstanbul`; `reply ~ışık~` with `write 2 Işık`; and
  `reply "iyi geceler"` with `write 3 İyi geceler`.
- Right answer: the first two letters are refused, and the third is accepted. NOTES.md says that
  case doesn't count, and this isn't among README.md's two limits of matching.
- What it did: the first two go on the wall, and the third is refused with
  `must say "iyi geceler"`. Starting a sentence with the word is enough.

### For the owner to decide

I saw each of these. They follow the written rules, or no rule covers them, but they could hurt a
player.

- **Sums.** `"I owe you £5"` is met by `I owe you £5,000,000.`, `"£5"` by `£5.99`, and `"£1,000"` by
  `£1.000` but not `£1000`. `"5€"` is met by `I paid $5, €10 is owed.`, where the 5 is in dollars,
  which is close to breaking rule 8. Should a sum be matched whole?
- **Marks that are silently no claim.** `reply "hello" and no ～mother～ or ［key］`, with full-width
  marks, is accepted with only its quotation, and `hello mother` then fits. NOTES.md says this of
  « », but also that a character counts as the plain text that it stands for.
- **A mistyped heading can't be taken back.** `write 1 and 2` puts the letter "and 2" on the wall
  if letter 1 only forbids words. The lines pasted under it then run as commands, so
  `Reply soon, and bring the [ladder].` posts a reply. `write 1:` is refused, but skips nothing.
- **A reply that starts with a number.** `reply 9 days late, and no ~key~!` joins letter 9 for good,
  without its "9", and its author can no longer write that letter.
- **Rule 4 is about names.** Ada can reply, send `join ada2 …` on the same connection, and write her
  own letter.
- **Ways past `~mother~`.** A Cyrillic о, a blank-looking filler and "mother's's" all work, as
  NOTES.md says. So do "mother''s", "motherʻs" (U+02BB), "[moth]er" and m̶o̶t̶h̶e̶r̶. A saved letter that
  needs "mother's ring" also accepts "Mother's well.", as the open question says.
- **Japanese.** `私の母は元気です` gets past `~母~`, and is refused for `"母は元気"`, as README.md warns.
- **A shutdown drops a letter that's being typed,** while telling its writer "Your post is safe."
- **Memory only grows.** One address's 1,000 largest replies added 38 MB, within README.md's figure.

### What else I tried, and found right

- The limits on the sizes of replies and letters, lines, journeys, traveling letters and posts an
  hour, and numbers of up to 3,000 digits in commands.
- 's with different apostrophes, cases, styled letters and invisible characters, and the ticket's
  case 7 with both builds.
- About 900 random traveling letters from the builds of cfbf93f and 762cba8, each written from its
  checklist on today's build. Only those refused for copying a forbidden "a", "an" or "the" were
  set aside.
- Ten players racing for the same objects and letters, through five kills and shutdowns. No
  confirmed post was lost, no letter was written twice, and no object was promised twice.
- A second server on the same folder, and each data file cut short, altered or removed. The server
  either refused to start or still had its whole wall.
- Piped commands, CRLF, a line cut off by a disconnection, 5½ minutes of silence in the middle of a
  line or a letter, and postmarks that fall due during typing or while the server is down.
- The largest letters against 800 marks, which took at most 0.06 s, or 0.3 s for a full desk. With
  400 connections asking for that desk, other players were still answered within a second.

## 2027-01-07, second review, of commit bf4e101

The code is the same as above, so that review's two bugs are still open. I looked where it didn't,
and found three more. The first two are narrow, and the third is only in what's shown.

### Bugs

**1. A quotation inside a quotation is accepted, and lets a misquoting letter through.**

- Input: ada sends `reply You wrote “he called me “darling” twice”!` Bob sends
  `write 1 He called me a fool, twice.`
- Right answer: the reply is refused, since NOTES.md says that marks can't be inside each other. It
  is refused with `[darling]` or `„darling“` there, and curly marks show which ones open. Under any
  reading "darling" is quoted, so by rule 1 that letter can't be accepted.
- What it did: the reply is accepted for good, with the checklist `say "he called me"` and
  `say "twice"`. Bob's letter goes on the wall above it. Straight marks give the same checklist,
  though those could fairly be two quotations.

**2. A pasted letter runs as commands if its `write` has a character that can't be seen.** Text
that's copied from a web page can be indented with no-break spaces, and a file can begin with a byte
order mark.

- Input: letter 1 is missing, and bob is signed in. He pastes four lines, with a no-break space
  (U+00A0) before the first: `write 1`, `Dear Ada,`, `Reply soon, and bring the [ladder].` and `.`
- Right answer: a letter is opened, or the lines are skipped. Rule 7 says that no line under a
  `write` and its numbers ever runs as a command. They are skipped when the same space comes after
  `write`, or after the number.
- What it did: three lines get "that isn't a command", and the other is posted as bob's reply. It
  starts a new letter, takes [ladder], and can't be taken back.
- A reply is also posted with U+FEFF or U+3000 before `write`, or U+200B or U+200E after the number.

**3. The checklist and the refusal misspell some forbidden words.**

- Input: `reply No ~λόγος~, no ~Straße~.`, and then another player's `write 1 λόγος`.
- Right answer: `letter 1 must never mention ~λόγος~`. TICKET.md says that both "name the word as
  the reply marked it", as they do for quotations and objects.
- What it did: the refusal names `~λόγοσ~`, which isn't how Greek is written, and the checklist has
  that and `~strasse~`. Capitals go too, as in `~london~`. The right letters are still refused.

### For the owner to decide

I saw each of these. They follow the written rules, or no rule covers them, but they could hurt a
player.

- **A full post office can lose its wall.** With `STET_MEMORY` at 128M or 256M, I posted until memory
  was full. `wall` then waited 30 seconds and closed the connection with "The post office is full",
  even with just one tiny exchange on it, and a restart didn't help. Other pages worked, and at 512M
  so did the wall. README.md only warns that nobody can join or post.
- **`/CANCEL` is a line of the letter,** though commands can be in either case. It gets no answer,
  and a `.` after it puts the letter on the wall, "/CANCEL" and all.
- **A poem loses its shape.** Indents and runs of spaces aren't shown on the wall, and no rule says
  so. An indented `.` sends the letter there and then, and the rest of the paste runs as commands.
- **One direction mark loses a whole letter.** A typed letter with U+200F, which is common in pasted
  Hebrew or Arabic, is refused for "control characters" and isn't kept. The writer can't see the
  mark and isn't told its line, and NOTES.md says that invisible characters don't count.
- **Others at an address can cost a player their letter.** Once they've used its 1,000 posts,
  `write 1` still says "Write away", and then both `.` and `/keep` end "It wasn't kept." The prompt
  does warn of a full desk.
- **Ways around rules 13 and 1.** `"my mother"` is met by `my [mother]'s hat`, and by "mother′s"
  (U+2032) or "mother‛s" (U+201B). `~mother~` allows "ℹ️Mother", since that emoji counts as an i.
  `~amour~` allows "l'amour", and `~μητέρα~` allows "ΜΗΤΕΡΑ", as Greek capitals drop their accents.
- **Ordinary brackets.** A letter with `[...]` or `[🔑]` is refused for an empty mark.
- **Two slips close a new connection.** `join cy` and then `hlep` closes it, though NOTES.md only
  says that of a first line.

### What else I tried, and found right

- About 129,000 random commands with odd text, across replies, letters and desks. Nothing panicked,
  and no answer had a blank line or passed for news. The wall had the words that were typed or on
  the desk, and "fits" always agreed with `send`.
- One folder taken through the builds of 9c4785c, cfbf93f, 762cba8 and today in turn, with replies
  to one letter on each, both stopped and killed. Going back to each older build either worked or
  was refused, as README.md says, and lost nothing.
- Writes that fail for over a minute, across a postmark. No refused post was saved, and the paradox
  came once writes worked. Logins, paradoxes and restarts still worked with memory full.
- A data folder that's reached by a link, or copied, removed or replaced while in use. Posts were
  soon refused after it went, though one was first confirmed into a folder that had been moved aside.
- 55 players joining or logging in at once, odd passwords, and logging in from other addresses while
  a stranger made 1,400 guesses.
- News for 300 listeners, in order and with none missed, and news between the bytes of a line.
- 200,000 commands on one connection, and 200 guests flooding `letters`, `read` and `paradoxes`,
  half of them never reading. Another player was answered within 0.3 s.
- Journeys at the limits and large enough to overflow.
