# Reviews

## 2027-01-07, of commit 2586105

I played against the built server, and found two bugs. Both are narrow.

### Bugs

**1. Upgrading from the first build can leave a letter that nobody can write.** It takes a letter
that's still traveling, and a mark with the apostrophe ʼ (U+02BC), which Ukrainian keyboards type.

- Input: on the build of commit 9c4785c, ada sends `reply Thanks for [fatherʼs watch].` and
  `reply No ~donʼt~.` Today's build is started on that data. Bob sends
  `write 1 Here is [fatherʼs watch].` and `write 2 I donʼt.` Ada sends her first reply again.
- Right answer: letter 1 is accepted, as such a letter was on the old build, and letter 2 is
  refused. While letter 1 travels, the repeated reply is refused. These are rules 1 to 3 in
  NOTES.md, and README.md says that data from older builds opens as it is.
- What it did: letter 1 is refused with `letter 1 must enclose [fatherʼs watch]`, and so it is with
  ' or ’, so it can only become a paradox. Letter 2 goes on the wall, above "No ~donʼt~." The
  repeated reply is accepted, and `letters` shows two letters that must enclose `[fatherʼs watch]`.
- `[сімʼя]` can't be enclosed either, nor can an old object with ŉ or with an accent that has no
  letter. The same trials found nothing wrong with data from cfbf93f or 762cba8.

**2. Case counts for the Turkish İ and ı.**

- Input: `reply ~istanbul~` with `write 1 İstanbul`; `reply ~ışık~` with `write 2 Işık`; and
  `reply "iyi geceler"` with `write 3 İyi geceler`.
- Right answer: the first two letters are refused, and the third is accepted. NOTES.md says that
  case doesn't count, and this isn't among README.md's two limits of matching.
- What it did: the first two go on the wall, and the third is refused with
  `must say "iyi geceler"`. Starting a sentence with the word is enough.

### For the owner to decide

I saw each of these. They follow the written rules, or no rule covers them, but they could hurt a
player.

- **Sums.** `"I owe you £5"` is met by `I owe you £5,000,000.`, `"£5"` by `£5.99`, and `"£1,000"` by
  `£1.000` but not `£1000`. `"5€"` is met by `I paid $5, €10 is owed.`, where the 5 is in dollars,
  which is close to breaking rule 8. Should a sum be matched whole?
- **Marks that are silently no claim.** `reply "hello" and no ～mother～ or ［key］`, with full-width
  marks, is accepted with only its quotation, and `hello mother` then fits. NOTES.md says this of
  « », but also that a character counts as the plain text that it stands for.
- **A mistyped heading can't be taken back.** `write 1 and 2` puts the letter "and 2" on the wall
  if letter 1 only forbids words. The lines pasted under it then run as commands, so
  `Reply soon, and bring the [ladder].` posts a reply. `write 1:` is refused, but skips nothing.
- **A reply that starts with a number.** `reply 9 days late, and no ~key~!` joins letter 9 for good,
  without its "9", and its author can no longer write that letter.
- **Rule 4 is about names.** Ada can reply, send `join ada2 …` on the same connection, and write her
  own letter.
- **Ways past `~mother~`.** A Cyrillic о, a blank-looking filler and "mother's's" all work, as
  NOTES.md says. So do "mother''s", "motherʻs" (U+02BB), "[moth]er" and m̶o̶t̶h̶e̶r̶. A saved letter that
  needs "mother's ring" also accepts "Mother's well.", as the open question says.
- **Japanese.** `私の母は元気です` gets past `~母~`, and is refused for `"母は元気"`, as README.md warns.
- **A shutdown drops a letter that's being typed,** while telling its writer "Your post is safe."
- **Memory only grows.** One address's 1,000 largest replies added 38 MB, within README.md's figure.

### What else I tried, and found right

- The limits on the sizes of replies and letters, lines, journeys, traveling letters and posts an
  hour, and numbers of up to 3,000 digits in commands.
- 's with different apostrophes, cases, styled letters and invisible characters, and the ticket's
  case 7 with both builds.
- About 900 random traveling letters from the builds of cfbf93f and 762cba8, each written from its
  checklist on today's build. Only those refused for copying a forbidden "a", "an" or "the" were
  set aside.
- Ten players racing for the same objects and letters, through five kills and shutdowns. No
  confirmed post was lost, no letter was written twice, and no object was promised twice.
- A second server on the same folder, and each data file cut short, altered or removed. The server
  either refused to start or still had its whole wall.
- Piped commands, CRLF, a line cut off by a disconnection, 5½ minutes of silence in the middle of a
  line or a letter, and postmarks that fall due during typing or while the server is down.
- The largest letters against 800 marks, which took at most 0.06 s, or 0.3 s for a full desk. With
  400 connections asking for that desk, other players were still answered within a second.
