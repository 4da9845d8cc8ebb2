# Notes

## Open questions
- **How far should a saved forbidden word be relaxed, if its letter now has to contain it?** It's dropped, and leaves the checklist, since the letter must have that very word. The alternative is to go on forbidding just the spelling that was marked.
- **What if an older build already promised one object twice, in the same spelling?** That could happen with the first build's [fatherʼs watch]. Nothing tells the two apart, so each letter has to enclose it and neither is refused for the other. The alternative is to drop the later letter's mark.

## Rules that must always hold
1. A letter is accepted only if it satisfies every marked claim in its replies, with quotations word for word.
2. A reply that contradicts a letter's requirements, or itself, is refused. So every missing letter can be written, whichever build saved it.
3. No object is promised to two letters that travel at the same time, and no upgrade changes that.
4. Nobody writes the letter that their own reply answers.
5. A missing letter ends once, and for good: on the wall if it's written before its postmark falls due, and otherwise as a paradox.
6. No reply or letter that the post office has accepted is lost or altered. What it refuses changes nothing, except that a letter that's refused at its closing full stop is kept as a draft.
7. No line of a letter that's pasted under what looks like a `write` and its numbers ever runs as a command.
8. A quotation is never met with a different currency sign, or without its own.
9. A desk says that a draft fits exactly when sending it then would put it on the wall, hourly allowances aside, and what goes up is the text that the desk shows.
10. Unless its writer burns it, a kept draft is either on their desk or on the wall, never both and never neither.
11. Until a draft is on the wall, nothing that another player sees or can do depends on it, beyond their address's allowance.
12. A word that a new reply forbids can't be slipped into the letter by adding 's to it.
13. Quotations and objects match by their exact words, so "mother's" is no way to say "mother".
14. A saved mark is met or broken by the text that its checklist shows. No upgrade changes the wall or a paradox.

## Other rules
- "Word for word" is the same words in the same order, with none between. Case, punctuation and line breaks don't count.
- A word is a run of letters and digits, with any apostrophes inside it. So ~mother~ allows "mothers", but not "mother-in-law". Accents count, and invisible characters don't.
- I, i, İ and ı are one letter, in quotations, objects and forbidden words, and in saved letters and drafts too. Any other accent on an i counts.
- A letter also mentions a word if it has that word with an apostrophe and an s after it, whatever that means, and in an enclosure too. So ~it~ forbids "it's". No other ending counts, so ~mother~ allows "mother's's", and ~mother's~ allows "mother".
- ~mother~ contradicts a quotation or an object that has "mother's". A letter that already had both before 's counted may still have "mother's" anywhere, though not "mother", and a further ~mother~ on it is refused. Every other saved letter and draft is held to the new rule, and the wall isn't judged again.
- A currency sign, as Unicode classes them, is a word of its own. So "£5" matches "£ 5", but not "$5", "5£" or "5". ~£~ is a fair claim, and ~£5~ is two words. Other symbols are punctuation.
- A character counts as the plain text that it stands for, so ⓜ is m, Ⅳ is IV, ＄ is $, ₨ is Rs, and ’ ‘ ʼ ´ and a backtick are apostrophes. A sign such as ™, ² or ½ is never part of the word beside it.
- Look-alike letters are different letters, so "mother" with a Cyrillic о is another word. So is one that's joined to its neighbor by a blank-looking filler.
- Chinese, Japanese and Thai aren't matched by character, so a word there runs to the next space or punctuation.
- An object is known by its words, without a leading "a", "an" or "the". Enclosing it mentions those words.
- A letter that was traveling before currency signs were words needs the signs that its quotations and objects show, and its objects stay promised to it. Its ~£5~ still forbids "5". A phrase has its old words on the checklist instead, if the new ones would contradict the letter or change an object's name by more than its signs. So [$ a day] beside ~a~ is [day]. An object that's only signs keeps its article there, since [a £] and [the £] were two objects, and no new letter can have [£] meanwhile.
- A mark that an older build saved is read from the text on its checklist. A forbidden word that's now several, such as ~col·lecció~, forbids each and lists each, and one that's now no word, such as ~ʼ~, is dropped. A letter with no mark left must just "have some words". An object that's only accents or ʼ is enclosed by copying it, so brackets around those aren't an empty mark in a letter.
- If that reading makes a saved letter need a word that it forbids, as with "İyi geceler" beside ~iyi~, that one forbidden word is dropped. If it only needs the word with 's, it may have that, as above. Its other marks are held to the new reading.
- If that reading gives two saved letters' objects one name, such as [İz] and [iz], or [motherʼs ring] and [mother's ring], they stay two objects. While both travel, neither letter can enclose or be thanked for the other's spelling, and any other spelling is taken as its own. No third letter can have that name until both have ended.
- Checklists and refusals show a forbidden word as its reply marked it, punctuation and all. A letter lists it once, as it was first marked, and the prompt for several letters takes the lowest number's spelling. One that was saved before spellings were kept stays in lower case. A refusal names a promised object as it first appears on its letter's checklist.
- A reply has to mark at least one claim. Marks can't be inside each other, a stray one is refused, and ~ ~ holds one word. A quotation takes straight, curly or low („) double marks, and others such as « » are only punctuation, inside one too. In a letter, only brackets are marks.
- A straight mark closes only a straight one, “ closes only a low one, and ” closes any but a straight one. Any other of these marks in an open quotation is refused as out of place. A reply that was accepted before this rule keeps its requirements.
- A letter travels from its first reply until it's written or its postmark falls due. Its objects are free again after either.
- A letter can enclose more than it was thanked for, except an object that's promised to another traveling letter.
- Anyone who hasn't replied to a letter can write it. If everyone replies to it, nobody can.
- A letter's first reply sets its postmark, from a minute to a week ahead, and a day unless it says. Later replies don't move it, and time passes while the server is down.
- An overdue letter is refused at once, but its objects and its place in its first replier's quota are only freed when it's made a paradox. That's a moment later, or up to 2 seconds after the clock jumps. It's longer when many fall due together, as after a restart, when 2,000 take a second or two.
- A letter that's sent as several missing ones is accepted for all of them or for none.
- A line with nothing after `write` but digits, commas, `#` and spaces either opens a letter of several lines or starts skipping, for guests too. Its answer then ends by saying so, and the lines that follow get no answer and do nothing, until `.`, `/keep` or `/cancel` is answered "Nothing was sent." So `write 1 42` is refused for its form, though "42" can be sent under `write 1` or from a desk. A `write` with any other text skips nothing.
- A line that would be just `write` and its numbers but for odd characters is refused for them, and starts skipping, even as a connection's first line. They are invisible and control characters, accents, spaces other than a space or a tab, other forms of its characters such as １, any script's digits, and another alphabet's letters in place of some of those in `write`.
- The wall's reading order is the letter, and then its replies in the order that the post office accepted them, whatever its clock said.
- No reply or letter can be edited or taken back once it's accepted, and a paradox can't be mended.
- A desk holds five drafts, A to E, and a new one takes the first free label. A draft stays until it's accepted or burned, even if its missing letters end, and it reserves nothing.
- A letter that's refused at its full stop or ended with `/keep` is kept, unless it's blank, too long, unreadable or over an hourly allowance, or the desk is full, or the post office can't save it. The refusal then ends "It wasn't kept." A letter with a stray bracket is kept. One-line letters, `/cancel` and dropped connections keep nothing.
- A letter with no words, such as `?!`, is blank. So it isn't kept, and no edit may leave a draft that way.
- A refused `send A` gives just its reason, with neither "It's on your desk as draft A." nor "It wasn't kept."
- The prompt for a letter of several lines mentions `/keep`, even after the warning that the desk is full.
- Blank lines at either end of a draft are dropped, and an edit is held to a letter's limits after that. While a letter is being typed, they count toward its limits.
- `address` is refused whenever `write` would be for those numbers. The reason that `desk A` gives leaves out the hourly allowances.
- `/keep`, `amend`, `insert`, `address`, `send` and `burn` each count as one post, even if they're refused, and a refused letter that's kept counts once. A line that's refused for its form or for naming over 10 letters doesn't count, and nor does a letter that's too long or unreadable at its full stop.
- A reply has up to 1,000 bytes and 10 marks, and a missing letter up to 8 replies. A letter has up to 8,000 bytes and 200 lines, and stands for up to 10 missing ones.
- A player can have 20 letters traveling that they replied to first, and can try 300 posts an hour. An address can try to join 60 times an hour.
- An address can try 1,000 posts an hour, across all its names and connections. A post that's refused for the player's own 300 uses none of those, but one that's refused for the address still counts as the player's try. An IPv6 /48 is one address, and a restart resets all the hourly counts.
- An address is sent up to 100 pages of the wall at once, and then 10 a second. Its other requests for the wall wait their turn.
- A name is 2 to 20 of a to z, digits and underscores, in either case. A password has from 8 characters to 4,096 bytes, and can't be changed or recovered.
- The connection closes after a wrong password, a first line that isn't a command, or a line of over 9,000 bytes. It also closes after a silence of 5 minutes from a guest, or 12 hours from a player.
- A blank line ends each answer, and a line of news begins with `* `. News waits while a letter is being typed or skipped, and only the latest 100 items are kept.
- `wall` and `paradoxes` show their newest page, of 5 items, oldest first. `letters` shows 10 to a page, and `mine` the newest 30 letters that the player has replied to.
