# Notes

## Open questions
- **What is "word for word"?** Taken as the same words in the same order with none between. Case, punctuation and line breaks don't count.
- **When does a letter travel?** Taken as from its first reply until it's written or its postmark falls due. Its objects are free again after either.
- **Can a letter enclose more than it was thanked for?** Taken as yes, except an object that's promised to another traveling letter.
- **Who are the "other players"?** Taken as anyone who hasn't replied to that letter. If everyone replies to it, nobody can write it.
- **What is "reading order"?** Taken as the letter first, and then its replies in the order they were posted.
- **Can a paradox be mended?** Taken as no.

## Rules that must always hold
1. A letter is accepted only if it satisfies every marked claim in its replies, with quotations word for word.
2. A reply that contradicts a letter's requirements, or itself, is refused. So every missing letter can be written.
3. No object is promised to two letters that travel at the same time.
4. Nobody writes the letter that their own reply answers.
5. A missing letter ends once, and for good: on the wall if it's written before its postmark falls due, and otherwise as a paradox.
6. Nothing that the post office has accepted is lost or altered, and what it refuses changes nothing.
