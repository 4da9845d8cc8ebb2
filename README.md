# Replies Arrive First

This is a game for several players, set in a post office where answers are delivered before their
letters exist. You reply to a letter that nobody has written, and mark your claims about it. Another
player then has to write a letter that fits, before its postmark falls due. Completed exchanges go
on the wall, and the rest become public paradoxes.

## Starting the post office

Build the server and start it. It saves everything in the folder `data`.

    stet build
    tmp/main --listen 127.0.0.1:7070 --data data

Each player connects with a line-by-line client, in a terminal of their own:

    nc 127.0.0.1 7070

The connection isn't encrypted, so choose a password that you use nowhere else. You can type `help`
at any time to see the commands.

## A first exchange

Ada joins, with the password "sealing wax", and replies to two letters that don't exist yet. Her
first reply sets letter 1 traveling, and her second does the same for letter 2, which is due in two
hours. Her third makes letter 1 harder. She types:

    join ada sealing wax
    reply Thanks for the [brass key]. So "the tide was late", was it?
    reply 2h You say "the goat is innocent". We shall see.
    reply 1 And not one word about ~mother~!

Nobody can write a letter that they've replied to, so Bob joins from another terminal, and asks
what's missing:

    join bob penny black
    letters

He's shown each letter's checklist, with the time that's left:

    Letter 2, due in 1h 59m, answered by ada, must:
      - say "the goat is innocent"
    Letter 1, due in 23h 59m, answered by ada, must:
      - enclose [brass key]
      - say "the tide was late"
      - never mention ~mother~

He writes one letter that is both, and looks at the wall:

    write 1,2 The tide was late, but the goat is innocent. Here's the [brass key].
    wall

The letter fits. Under a heading with its numbers and its date, the wall has it in reading order:

    bob writes:
      | The tide was late, but the goat is innocent. Here's the [brass key].
    ada replies:
      | Thanks for the [brass key]. So "the tide was late", was it?
    ada replies:
      | You say "the goat is innocent". We shall see.
    ada replies:
      | And not one word about ~mother~!

## Playing

A reply can mark three kinds of claim, and each becomes a requirement of its letter.

| A reply that marks | requires that the letter |
|-|-|
| `"the tide was late"` | says this, word for word |
| `[brass key]` | encloses the object, by naming it in brackets too |
| `~mother~` | never mentions this word |

A reply is refused if it contradicts the letter's requirements, or gives thanks for an object that's
promised to another traveling letter. A new letter is due in a day, unless its first reply begins
with a time from `1m` to `7d`. Nothing can be edited or taken back once it's accepted.

`read 1` shows all that there is of letter 1, `mine` shows what became of the letters that you
replied to, and `paradoxes` shows those that never came. You leave with `quit`, and come back with
`login`. Anyone can read without joining, and players who are signed in hear the news as it happens.

### Words and marks

Letters and digits make words, and case doesn't count. Adding 's still mentions a word, so
`~mother~` also forbids "mother's". No other ending counts.

Each currency sign is a word of its own, so "£5" matches "£ 5" but not "$5" or "5". A sign that
stands for plain text, such as ™ or ½, counts as that text. Every other symbol, such as %, + or an
emoji, is punctuation, and doesn't count.

A quotation can be marked "so", “so”, ”so”, „so“ or „so”. One inside another is refused, so use
single marks there: `“he called me ‘darling’ twice”`.

### Longer letters, and your desk

`write 1,2` with no text takes a letter of several lines, up to a line of just a full stop, and
`/cancel` tears it up. If that `write` is refused, as `write 1 2` is, or one with an odd or
invisible character, the lines under it are skipped, so a letter is safe to paste.

Each player has a desk for five unfinished letters, drafts A to E. A letter of several lines is kept
there if it's refused at its full stop, or if you end it with `/keep` to try it first. It can't be
kept if it's blank, too long, unreadable or over an hourly allowance, or if the desk is full, and
the answer tells you.

| Command | What it does |
|-|-|
| `desk` | lists your drafts, and whether each fits right now |
| `desk A` | shows draft A's numbered lines, and why it would be refused |
| `amend A 3 TEXT` | replaces line 3, or with no text removes it |
| `insert A 3 TEXT` | adds a line before line 3, or after a last line 2; with no text, a blank one |
| `address A 2,5` | makes it a letter for 2 and 5 instead |
| `send A` | sends it, and takes it off the desk if it's accepted |
| `burn A` | throws it away |

A draft is saved like the post, and stays until it's accepted or burned. Other players can't see it,
and it reserves nothing, so a draft that fits now may not fit later. `/keep`, and each of these but
`desk`, counts as a post against the hourly allowances. NOTES.md gives those, and the finer rules.

## Limits

Matching has these limits:

- Punctuation inside a sum doesn't count, so "£5" is met by "£5,000".
- Full-width ～ ～ and ［ ］ make no claim.
- Straight marks inside straight marks make two quotations, so `"he called me "darling" twice"`
  doesn't require "darling". It's the same for any inner quotation that opens with a mark that can
  close the outer one.
- A letter doesn't say what language it's in, so I, i and the Turkish İ and ı are one letter. So
  `~kır~` forbids "kir" too.
- Look-alike letters are different letters, so "mother" with a Cyrillic о gets past `~mother~`.
- In Chinese, Japanese and Thai, a word runs to the next space or punctuation, so `~ ~` and
  quotations miss a word inside a sentence.

Typing a letter has these:

- Lines that are pasted under `write 1 and 2` or `write 1:` run as commands, since only a `write`
  with nothing but numbers opens a letter or skips one.
- `/keep` and `/cancel` are lower case only, an indented `.` ends a letter, and indents aren't kept.
- A direction mark, which is common in pasted Hebrew or Arabic, loses the letter that's being typed,
  and so does a shutdown.

## Keeping a post office

The post is all held in memory, and only drafts are ever removed. Once memory is full, nobody can
join or post, and `wall` may wait and then disconnect. One address can try 1,000 posts an hour, and
can send them all in a few seconds. With the largest replies, that adds about 45 MB an hour, or
about 1.1 GB a day, and each further address can add as much.

Data from an older build opens as it is. Its missing letters and drafts are read by today's rules,
and a saved mark is only relaxed so that its letter can still be written, as NOTES.md sets out. Copy
the folder first if you may want to go back. A build from before İ and i were one letter refuses it
once this one has saved a reply or a paradox, and one from before desks refuses it after a kept
draft too.

## What's proved

The brief has three rules, and each is proved of the words and marks that the post office has read.
A letter that an older build saved has some exceptions, which are under "Old data", below.

1. **A letter is only accepted if it meets every marked claim of its replies.** It has each
   quotation word for word, and each object, and no forbidden word, with or without 's.
2. **A reply that contradicts a letter's requirements is refused.** Requirements are called
   contradictory exactly when no sequence of words and enclosures could meet them, and no missing
   letter ever has such requirements.
3. **No object comes to be promised to two traveling letters.** Two only have objects of one name
   after a change if both did before it, which only an upgrade can bring about.

Reading a line as a command, and its text as words and marks, is only tested. That includes that
capitals and every kind of apostrophe are read alike, and where a quotation ends.

The proofs trust the library that saves the data. They don't cover a command that crashes, a post
that's over an hourly allowance, or a change that can't be saved. A player is a name, and nothing
stops one person from having several.

### The rest of the proofs

**Players.** A connection is only signed in under a name once its password check for that name has
succeeded, or its `join`, which needs the name to be free. A post is made in that name, with the
numbers and the journey that were asked for, at the time of the change. It only succeeds if the
rules below accepted it, or kept it as a draft. A reply or a letter that's refused changes nothing
that's saved, except that a letter of several lines may become a draft.

**Replies.** A reply is accepted exactly when its letter is new or still missing, it's in time and
within the limits on replies and traveling letters, it contradicts nothing, and no other letter has
its objects. An overdue letter has its objects until it's made a paradox. Each marked claim becomes
a requirement, and a first reply's postmark is its time plus its journey, from a minute to a week.

**Letters.** A letter is accepted exactly when each letter that it's sent as is still missing, it
meets their requirements, it comes before their postmarks, it isn't from anyone who replied to them,
and it encloses no other letter's object. The wall then has that letter, with exactly those numbers
and their replies, in the order that the replies were accepted. When a postmark is checked, its
letter becomes a paradox exactly if it's still missing and is overdue.

**Drafts.** A desk's check of a draft passes exactly when sending it at that moment would be
accepted. Sending it puts its text and numbers on the wall and takes it off the desk, in one change,
and otherwise only its writer's `burn` removes it. A refused letter that's kept has the text and the
numbers that were refused, in a place that was free. Keeping, editing or burning a draft changes
nothing but the desks, and neither those nor sending it alters another draft. No draft affects
whether another reply or letter is accepted, and a command only reads the signed-in player's desk.

**Every change,** even by a command that's added later, leaves the wall, the paradoxes and the
passwords unaltered, and a traveling letter with its postmark, replies and requirements. A letter
only stops traveling to go on the wall or to become a paradox, and it ends only once. One on the
wall came in time, isn't from anyone who replied, and has lost no reply. A paradox was overdue, and
is just as it was when it traveled. The server also checks these rules as it runs, along with the
order of replies, and saves no change that breaks one or that repeats a number on the wall.

**Connections.** After a line of just `write` and its numbers, no line runs as a command until a
full stop, `/keep` or `/cancel`. A line only changes what's saved after it's been counted against
its address, under a limit of at most 1,000 an hour. The compiler also checks that the function that
gives a password's hash is only called to check a login.

**Old data.** An upgrade never gives a letter a contradiction, and the rules above hold from then
on, with these exceptions:

- Once its marks have been read afresh, a letter only loses a forbidden word if it has to contain
  that word. A `~mother~` that it keeps allows "mother's" exactly when it has to contain "mother's".
- If two letters have objects of one name, only they can enclose it or be thanked for it, and each
  is refused just the spellings that the other alone has. A saved [a £] and [the £] count as two.
- Replies that the first build saved come first on the wall, by their clock times, so those can be
  out of order among themselves.

### What's only tested

- **Reading:** words, marks and commands, recognizing a `write` and its numbers, keeping a typed
  letter's numbers and lines, telling objects with different names apart, and that a letter has room
  for all its requirements.
- **Desks:** what an edit does to a draft and when it's refused, that an edit or a `burn` reaches
  the draft that you named, and that a refused letter is kept whenever it can be, under the first
  free label.
- **Pages:** what the pages and the news show, including a desk's verdict and a draft's text, and
  that none of it depends on another player's password or draft.
- **Allowances and time:** whose quota a letter counts against, the hourly counts and that all kinds
  of post share one, that postmarks are checked on time, how long a letter takes to check, and the
  pace at which the wall is sent.
- **Accounts and failures:** that joining saves the right password and logging in checks it, players
  acting at once, and surviving crashes and disk faults.
- **Upgrades:** reading saved marks afresh, telling spellings apart, and that a letter keeps its
  postmark and replies, stays possible to write, and keeps its objects from other letters.

Random games are also compared with a plain model of the rules, down to the order of replies on the
wall and what each desk lists.
