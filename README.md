# Replies Arrive First

A shared post office where answers are delivered before their letters exist. You reply to a letter
that nobody has written, and mark your claims about it. Another player then has to write a letter
that fits, before its postmark falls due. Completed exchanges go on the wall, and the rest become
public paradoxes.

## Running it

    stet build
    tmp/main --listen 127.0.0.1:7070 --data data

Players connect with any line-by-line client, such as `nc 127.0.0.1 7070`, and type `help`.
Everything is saved in the data folder. The connection isn't encrypted, so use a password that you
use nowhere else.

## Playing

| A reply that marks | requires that the letter |
|-|-|
| `"the tide was late"` | says this, word for word |
| `[brass key]` | encloses the object, by naming it in brackets too |
| `~mother~` | never mentions this word |

Ada starts two letters traveling, and makes the first one harder:

    join ada sealing wax
    reply Thanks for the [brass key]. So "the tide was late", was it?
    reply 2h You say "the goat is innocent". We shall see.
    reply 1 And not one word about ~mother~!

Bob sees what's missing, and writes one letter that is both:

    join bob penny black
    letters
    write 1,2 The tide was late, but the goat is innocent. Here's the [brass key].
    wall

`write 1,2` with no text takes a letter of several lines. There are also `login`, `read`, `mine`,
`paradoxes` and `quit`. Anyone can read, and players who are signed in hear the news as it happens.
NOTES.md has the finer rules.

## What's proved

These are about a text's words and marks once they've been read. Reading them is only tested.
The proofs take the store's word for its tables and indexes.

- Every claim of an accepted reply becomes a requirement of its letter.
- A letter is accepted only if it meets every requirement of each missing letter that it's sent as,
  comes before their postmarks, and isn't from anyone who replied to them. It's never told that it
  doesn't fit when it does.
- No missing letter's requirements contradict each other. They're called contradictory exactly when
  no sequence of words and enclosures could meet them.
- No object is promised to two traveling letters, and no letter carries off an object that's
  promised to another.
- A completed exchange has the letter and exactly its replies, in the order they were posted.
- The step that makes a paradox does so exactly when the letter is still missing and is overdue.

**Checked on every change:** the wall and the paradoxes are never altered, a traveling letter keeps
its postmark and its replies, and each letter is traveling, on the wall or a paradox, and only one.

**Only tested:** reading words, marks and commands; that a letter has room for all its requirements;
that an object is refused only when another letter has it; that the paradox step runs on time; what
the pages show; signing in, news and quotas; players acting at once; and surviving crashes and disk
faults. Random games are also compared with a plain model of the rules.
