#!/bin/bash
# Plays the largest game that the limits allow against the built server, and kills it partway.
. "$(dirname "$0")/client.sh"

# Each quotation in the largest reply nearly matches at every word of the largest letter, and only
# matches at its end.
reply=$(repeat "\"$(repeat 'a ' 48)bb\"" 10)
letter=$(repeat 'a ' 3999)bb
[ ${#reply} = 1000 ] && [ ${#letter} = 8000 ] || { echo "these aren't the largest"; exit 1; }

# Sets the letters $1 to $2 traveling, each with as many replies as it can have.
post_replies() {
  for number in $(seq "$1" "$2"); do
    ask "reply $reply" "Letter $number is missing."
    for _ in $(seq 7); do ask "reply $number $reply" 'Your reply joins the others.'; done
  done
}

start_server
connect
ask 'join ada sealing wax' 'Welcome, ada.'
ask 'reply Thanks for the [brass key].' 'Letter 1 is missing.'
ask 'reply 1 "The key" ~key~' 'Refused: no letter could'

# This fills a page of the wall with the largest exchanges.
for round in 0 1 2 3 4; do
  first=$((round * 10 + 2))
  last=$((first + 9))
  ask "join replier$round sealing wax" 'Welcome'
  post_replies $first $last
  ask 'letters' "Letter $first, due in"
  ask 'mine' "Letter $last is missing"
  ask 'login ada sealing wax' 'Welcome back'
  numbers=$(seq -s , $first $last)
  ask "write $numbers ${letter}b" 'Refused: a letter can have up to'
  ask "write $numbers ${letter%b}c" "Refused: your letter doesn't fit"
  ask "write $numbers $letter" 'Your letter fits'
done

kill -9 "$pid"
wait "$pid" 2> /dev/null || true
start_server
connect
ask 'login ada sealing wax' 'Welcome back, ada.'
ask 'wall' 'Letters 42, 43'
[ "$(grep -c ' replies:$' <<< "$page")" = 400 ] || { echo "the wall has lost replies"; exit 1; }
ask 'reply [the Brass Key]' 'promised to letter 1'

# Pasted replies are often posted within one millisecond, which a simulated clock doesn't show.
printf '%s\n' 'reply one "x"' 'reply two "x"' 'reply 52 three "x"' > pasted
cat pasted >&3
for _ in 1 2 3; do read_page; done
ask 'join bob penny black' 'Welcome, bob.'
ask 'write 52,53 x' 'Your letter fits'
[[ $page == *'| one "x"'*'| two "x"'*'| three "x"'* ]] || { echo "out of order: $page"; exit 1; }

ask "$(repeat 'a ' 5000)" 'That line is too long'

kill "$pid"
wait "$pid" || { echo "it didn't exit cleanly on SIGTERM"; exit 1; }
