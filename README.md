# Replies Arrive First

A shared post office where answers are delivered before their letters exist. You reply to a letter
that nobody has written, and mark your claims about it. Another player then has to write a letter
that fits, before its postmark falls due. Completed exchanges go on the wall, and the rest become
public paradoxes.

## Running it

    stet build
    tmp/main --listen 127.0.0.1:7070 --data data

Players connect with any line-by-line client, such as `nc 127.0.0.1 7070`, and type `help`.
Everything is saved in the data folder. The connection isn't encrypted, so use a password that you
use nowhere else.

The post is all held in memory, and only drafts are ever removed. Once memory is full, nobody can
join or post.

One address can try 1,000 posts an hour, and can send them all in a few seconds. With the largest
replies, that adds about 45 MB an hour, or about 1.1 GB a day, and each further address can add as
much.

Data from older builds opens as it is, and its players have empty desks. Copy the folder first if
you may want to go back, since any older build refuses it once this one has saved a reply or a
paradox. One from before desks refuses it after a kept draft too.

Saved letters and drafts are read by today's rules, below, and a saved mark is met or broken by the
text that its checklist shows. A mark is only relaxed so that every letter can still be written:

- A letter that has to say "mother's" and never mention `~mother~` still allows "mother's".
- A letter that now has to contain a forbidden word, as with "İyi geceler" and `~iyi~`, is let off
  that word.
- Two letters' objects that now have one name, such as [İz] and [iz], stay two, and neither letter
  can enclose the other's spelling. If they're spelled alike, both letters can enclose it.

## Playing

| A reply that marks | requires that the letter |
|-|-|
| `"the tide was late"` | says this, word for word |
| `[brass key]` | encloses the object, by naming it in brackets too |
| `~mother~` | never mentions this word |

Adding 's still mentions a word, so `~mother~` also forbids "mother's". No other ending counts.

A quotation can be marked "so", “so”, ”so”, „so“ or „so”. One inside another is refused, so use
single marks there: `“he called me ‘darling’ twice”`. There's a limit: straight marks inside
straight marks make two quotations, so `"he called me "darling" twice"` doesn't require "darling".
It's the same for any inner quotation that opens with a mark that can close the outer one.

Letters and digits make words, and each currency sign is a word of its own, so "£5" matches "£ 5"
but not "$5" or "5". A sign that stands for plain text, such as ™ or ½, counts as that text. Every
other symbol, such as %, + or an emoji, is punctuation, and doesn't count. There are three limits:

- A letter doesn't say what language it's in, so I, i and the Turkish İ and ı are one letter. So
  `~kır~` forbids "kir" too.
- Look-alike letters are different letters, so "mother" with a Cyrillic о gets past `~mother~`.
- In Chinese, Japanese and Thai, a word runs to the next space or punctuation, so `~ ~` and
  quotations miss a word inside a sentence.

Ada starts two letters traveling, and makes the first one harder:

    join ada sealing wax
    reply Thanks for the [brass key]. So "the tide was late", was it?
    reply 2h You say "the goat is innocent". We shall see.
    reply 1 And not one word about ~mother~!

Bob sees what's missing, and writes one letter that is both:

    join bob penny black
    letters
    write 1,2 The tide was late, but the goat is innocent. Here's the [brass key].
    wall

`write 1,2` with no text takes a letter of several lines, up to a line of just a full stop. If that
`write` is refused, as `write 1 2` is, or one with an odd or invisible character, those lines are
skipped, so a letter is safe to paste. There are also `login`, `read`, `mine`, `paradoxes` and
`quit`. Anyone can read, and players who are signed in hear the news as it happens. NOTES.md has the
finer rules.

### Your desk

Each player has a desk for five unfinished letters, drafts A to E. A letter of several lines is kept
there if it's refused at its full stop, or if you end it with `/keep` to try it first. It can't be
kept if it's blank, too long, unreadable or over an hourly allowance, or if the desk is full, and
the answer tells you.

| Command | What it does |
|-|-|
| `desk` | lists your drafts, and whether each fits right now |
| `desk A` | shows draft A's numbered lines, and why it would be refused |
| `amend A 3 TEXT` | replaces line 3, or with no text removes it |
| `insert A 3 TEXT` | adds a line before line 3, or after a last line 2; with no text, a blank one |
| `address A 2,5` | makes it a letter for 2 and 5 instead |
| `send A` | sends it, and takes it off the desk if it's accepted |
| `burn A` | throws it away |

A draft is saved like the post, and stays until it's accepted or burned. Other players can't see it,
and it reserves nothing, so a draft that fits now may not fit later. `/keep`, and each of these but
`desk`, counts as a post against the hourly allowances.

## What's proved

The proofs begin once a line has been read as a command, and its text as words and marks. That
reading is only tested, including that capitals and every kind of apostrophe are read alike,
and where a quotation ends.

The proofs trust the library that saves the data. They don't cover a command that crashes, a post
that's over an hourly allowance, or a change that can't be saved. A player is a name, and nothing
stops one person from having several.

**Of each post:**

- It's made in the name of the player who is signed in, with the numbers and the journey that they
  asked for, at the time of the change. A connection is only signed in under a name once its `join`
  or its password check for that name has succeeded, and a `join` only succeeds if the name was
  free.
- It only succeeds if the rules below accepted it, or kept it as a draft.
- Every marked claim of an accepted reply becomes a requirement of its letter.
- A first reply's postmark is its time plus its journey, which is from a minute to a week.
- A reply is accepted exactly when its letter is new or still missing, it's in time and within the
  limits on replies and traveling letters, it contradicts nothing, and no other letter has its
  objects. An overdue letter has its objects until it's made a paradox. "Of old data", below, says
  whose an object is if an upgrade left two letters with its name.
- A letter is accepted exactly when each letter that it's sent as is still missing, it meets all
  their requirements, it comes before their postmarks, it isn't from anyone who replied to them, and
  it encloses no other letter's object.
- A forbidden word isn't in the accepted letter or its enclosures, either as it is or with 's. "Of
  old data", below, has the exceptions.
- What goes on the wall is that letter, with exactly those numbers and their replies, in the order
  that the replies were accepted. Replies that the first build saved come first, by their clock
  times, so those can be out of order among themselves.
- A reply or a letter that's refused changes nothing that's saved, except that a letter of several
  lines may become a draft.
- Requirements are called contradictory exactly when no sequence of words and enclosures could meet
  them.
- When a letter's postmark is checked, it becomes a paradox exactly if it's still missing and is
  overdue.

**Of drafts:**

- The check that a desk makes of a draft passes exactly when sending it at that moment would be
  accepted. That the desk's pages show this verdict, and the draft's text, is only tested.
- Sending a draft puts its text on the wall, with its numbers, and takes it off the desk, in one
  change. If it's refused, nothing changes.
- A draft is only taken off a desk by being sent, or by its writer's `burn`. Keeping, editing,
  sending or burning one leaves every other draft as it was. That an edit or a `burn` reaches the
  draft that you named, and no other, is only tested.
- A refused letter that's kept has the text and the numbers that were refused, in a place that was
  free. That it's kept whenever it can be, and under the first free label, is only tested.
- Keeping, editing or burning a draft changes nothing but the desks, and no draft affects whether
  another reply or letter is accepted.
- A command only reads the desk of the player who is signed in.

**Of every change,** including those of any command that's added later:

- No missing letter's requirements contradict each other.
- No object comes to be promised to two traveling letters. Two only have objects of one name if both
  did before the change.
- A traveling letter keeps its postmark, its replies and its requirements.
- A letter only stops traveling to go on the wall or to become a paradox, and it ends only once.
- A letter on the wall came before its postmarks, isn't from anyone who replied, and has lost none
  of its replies. A paradox was overdue, and is just as it was when it traveled.
- The wall, the paradoxes and each player's password are never altered.

**Of old data:** a missing letter that an older build saved is brought up to date with what a word
is, and with the rule about 's. The rules above hold from then on, and count a saved [a £] and
[the £] as two objects.

- The update never gives a letter a contradiction.
- Once its marks have been read afresh, a letter only loses a forbidden word if it has to contain
  that word. A `~mother~` that it keeps allows "mother's" exactly when it has to contain "mother's".
- If two letters have objects of one name, only they can enclose it or be thanked for it, and each
  is refused just the spellings that the other alone has. Telling spellings apart is only tested.

Reading the marks afresh is only tested. So is that the update keeps a letter's postmark and
replies, leaves it possible to write, and keeps its objects from other letters.

**Of each line on a connection:**

- After a line of just `write` and its numbers, no line runs as a command until a full stop, `/keep`
  or `/cancel`. Recognizing such a `write` is only tested.
- A line only changes what's saved after it's been counted against its address, under a limit of at
  most 1,000 an hour. That all kinds of post share one limit, and the counting, are only tested.

**Also checked as the server runs:** no change is saved that alters the wall, a paradox or a
password, takes anything from a traveling letter, puts a reply out of order, ends a letter at the
wrong time or without its replies, or leaves one in two places or in none. Nor does a letter go on
the wall with the same number twice.

**Checked by the compiler:** the function that gives a password's hash is only called to check a
login.

**Only tested:** reading words, marks and commands; keeping a typed letter's numbers and lines; what
an edit does to a draft, and when it's refused; that a letter has room for all its requirements;
that objects with different names are told apart; whose quota a letter counts against, and the
hourly allowances; that postmarks are checked on time; how long a letter takes to check, and the
pace at which the wall is sent; what the pages and the news show, and that it doesn't depend on
another player's password or draft; that joining saves the right password and logging in checks it;
players acting at once; and surviving crashes and disk faults. Random games are also compared with a
plain model of the rules, down to the order of replies on the wall and what each desk lists.
