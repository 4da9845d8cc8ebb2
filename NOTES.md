# Notes

## Rules that must always hold
1. A letter is accepted only if it satisfies every marked claim in its replies, with quotations word for word.
2. A reply that contradicts a letter's requirements, or itself, is refused. So every missing letter can be written.
3. No object is promised to two letters that travel at the same time. The one exception is an object that an older build had already promised twice, in the same spelling, which both of those letters can enclose.
4. Nobody writes the letter that their own reply answers.
5. A missing letter ends once, and for good: on the wall if it's written before its postmark falls due, and otherwise as a paradox.
6. No reply or letter that the post office has accepted is lost or altered. What it refuses changes nothing, except that a letter that's refused at its closing full stop is kept as a draft.
7. No line of a letter that's pasted under what looks like a `write` and its numbers ever runs as a command.
8. A quotation is never met with a different currency sign, or without its own.
9. A desk says that a draft fits exactly when sending it then would put it on the wall, hourly allowances aside, and what goes up is the text that the desk shows.
10. Unless its writer burns it, a kept draft is either on their desk or on the wall, never both and never neither.
11. Until a draft is on the wall, nothing that another player sees or can do depends on it, beyond their address's allowance.
12. Adding 's to a word never slips it past a new reply that forbids it, and is no way to say it in a quotation or an object.
13. An upgrade leaves every missing letter possible to write, promises no object a second time, and changes neither the wall nor a paradox. A saved mark is met or broken by the text that its checklist shows.

## Other rules

### Words and marks
- "Word for word" is the same words in the same order, with none between. Line breaks don't count.
- A word keeps any apostrophes inside it, and a hyphen ends it, so ~mother~ forbids "mother-in-law". Accents count, apart from the dot on an i. Invisible characters don't, but a blank-looking filler joins two words into one.
- A word is mentioned with one 's after it, whatever that means, and in an enclosure too. So ~it~ forbids "it's", and ~mother~ contradicts a quotation or an object that has "mother's". But ~mother~ allows "mother's's", and ~mother's~ allows "mother".
- A currency sign is any that Unicode classes as one. "£5" doesn't match "5£", ~£~ is a fair claim, and ~£5~ is two words.
- A letter in another form counts as the plain one, so ⓜ is m, Ⅳ is IV, ＄ is $ and ₨ is Rs, and ’ ‘ ʼ ´ and a backtick are apostrophes. A sign such as ™, ² or ½ is never part of the word beside it.
- An object is known by its words, without a leading "a", "an" or "the". Enclosing it mentions those words.
- A reply has to mark at least one claim. Marks can't be inside each other, a stray one is refused, and ~ ~ holds one word. In a letter, only brackets are marks.
- A straight double mark closes only a straight one, “ closes only a low one („), and ” closes any but a straight one. Any other of these in an open quotation is refused as out of place. Marks such as « » are only punctuation.
- Checklists and refusals show a forbidden word as its reply marked it, punctuation and all. A letter lists it once, as it was first marked, and the prompt for several letters takes the lowest number's spelling. A quotation or an object is listed once for each spelling, and a refusal names a promised object as it first appears on its letter's checklist.

### Missing letters
- A letter travels from its first reply until it's written or its postmark falls due. Its objects are free again after either.
- Later replies don't move a letter's postmark, and time passes while the server is down.
- An overdue letter is refused at once, but its objects and its place in its first replier's quota are only freed when it's made a paradox. That's a moment later, or up to 2 seconds after the clock jumps. It's longer when many fall due together, as after a restart, when 2,000 take a second or two.
- Anyone who hasn't replied to a letter can write it, so if everyone replies to it, nobody can.
- A letter can enclose more than it was thanked for, except an object that's promised to another traveling letter.
- A letter that's sent as several missing ones is accepted for all of them or for none.
- The wall's reading order is the letter, and then its replies in the order that the post office accepted them, whatever its clock said.

### Letters of several lines, and drafts
- A line with nothing after `write` but digits, commas, `#` and spaces either opens a letter or starts skipping, for guests too. So `write 1 42` is refused for its form, though "42" can be sent under `write 1` or from a desk. A line that would be such a `write` but for odd characters is refused for them and starts skipping, even as a connection's first line. Those are invisible and control characters, accents, spaces other than a space or a tab, other forms of its characters such as １, any script's digits, and another alphabet's letters in place of some of those in `write`. The refusal ends by saying that lines are skipped, and they get no answer until `.`, `/keep` or `/cancel` is answered "Nothing was sent."
- A letter that's refused at its full stop or at `/keep`, and can't be kept or saved, is told "It wasn't kept." One with a stray bracket can be kept. One-line letters, `/cancel` and dropped connections keep nothing, and a refused `send A` gives just its reason.
- The prompt for a letter of several lines warns of a full desk, and mentions `/keep` even then.
- A new draft takes the first free label, and stays even if its missing letters end.
- A letter with no words, such as `?!`, is blank, and no edit may leave a draft that way.
- Blank lines at either end of a draft are dropped, and an edit is held to a letter's limits after that. While a letter is being typed, they count toward its limits.
- `address` is refused whenever `write` would be for those numbers. The reason that `desk A` gives leaves out the hourly allowances.

### Sizes and allowances
- A reply has up to 1,000 bytes and 10 marks, and a missing letter up to 8 replies. A letter has up to 8,000 bytes and 200 lines, and stands for up to 10 missing ones.
- A player can have 20 letters traveling that they replied to first, and can try 300 posts an hour. An address can try to join 60 times an hour.
- An address's 1,000 posts an hour are shared by all its names and connections. A post that's refused for the player's own 300 uses none of those, but one that's refused for the address still counts as the player's try. An IPv6 /48 is one address, and a restart resets all the hourly counts.
- A post counts even if it's refused, and a refused letter that's kept counts once. A line that's refused for its form or for naming over 10 letters doesn't count, and nor does a letter that's too long or unreadable at its full stop.
- An address is sent up to 100 pages of the wall at once, and then 10 a second. Its other requests for the wall wait their turn.
- A name is 2 to 20 of a to z, digits and underscores, in either case. A password has from 8 characters to 4,096 bytes, and can't be changed or recovered.

### Connections and pages
- The connection closes after a wrong password, a line that isn't a command before any that is, or a line of over 9,000 bytes. It also closes after a silence of 5 minutes from a guest, or 12 hours from a player.
- A blank line ends each answer, and a line of news begins with `* `. News waits while a letter is being typed or skipped, and only the latest 100 items are kept.
- `wall` and `paradoxes` show their newest page, of 5 items, oldest first. `letters` shows 10 to a page, the soonest due first, and `mine` the newest 30 letters that the player has replied to.

### Letters that an older build saved
- A saved letter's marks are read by today's rules, from the text on its checklist, and only differ from a new letter's in these ways:
  - **A forbidden word that the letter has to contain** is dropped, as ~iyi~ is beside "İyi geceler". If the letter only needs it with 's, it may have "mother's" anywhere, though not "mother". Either way, a new reply that forbids the word is refused.
  - **A forbidden word that's no longer one word** forbids and lists each of its words, as ~coŀlecció~ does, or is dropped if it has none, as ~ʼ~ is. A letter with no mark left must just "have some words". A word that was saved before spellings were kept is shown in lower case, and a ~£5~ from before currency signs were words forbids "5".
  - **A phrase from before currency signs were words** has its old words on the checklist, if the new ones would contradict the letter or change an object's name by more than its signs. So [$ a day] beside ~a~ is [day].
  - **An object of only signs from before then** keeps its article, since [a £] and [the £] were two objects. No new letter can have [£] meanwhile.
  - **An object of only accents or ʼ** is enclosed by copying it, so brackets around those aren't an empty mark in a letter.
  - **Two letters' objects that now have one name,** such as [İz] and [iz], or [motherʼs ring] and [mother's ring], stay two. While both travel, neither letter can enclose or be thanked for the other's spelling, and any other spelling is taken as its own. No third letter can have that name until both have ended.
