#!/bin/bash
# Every other post waits while a letter is checked. So a letter that nearly meets its requirements
# over and over mustn't take much longer than one that's nothing like them.
. "$(dirname "$0")/client.sh"

# Sets $took to the microseconds that the line $1 takes to be refused, at the best of five tries.
time_refusal() {
  took=
  for _ in 1 2 3 4 5; do
    start=${EPOCHREALTIME/[.,]/}
    printf '%s\n' "$1" >&3
    read -r -t 30 answer <&3
    elapsed=$((${EPOCHREALTIME/[.,]/} - start))
    read_page
    [[ $answer == *"your letter doesn't fit"* ]] || { echo "${1:0:80} gave: $answer"; exit 1; }
    if [ -z "$took" ] || [ "$elapsed" -lt "$took" ]; then took=$elapsed; fi
  done
}

# Gives a new letter eight of the reply $1, and times the letter $2 against one with other words.
number=0
compare() {
  number=$((number + 1))
  ask "join replier$number sealing wax" 'Welcome'
  ask "reply $1" "Letter $number is missing."
  for _ in $(seq 7); do ask "reply $number $1" 'Your reply joins the others.'; done

  ask 'login bob penny black' 'Welcome back'
  time_refusal "write $number ${2//[a-y]/z}"
  unlike=$took
  time_refusal "write $number $2"
  if [ "$took" -gt $((unlike * 4 + 5000)) ]; then
    echo "${2:0:12}... took $took us against ${1:0:12}..., and other words took $unlike us"
    failed=1
  fi
}

start_server
connect
ask 'join bob penny black' 'Welcome, bob.'

compare "$(repeat "\"$(repeat 'a ' 48)x\"" 10)" "$(repeat 'a ' 3999)a"

# A search may start from either end, so the one wrong word is tried in each part of a quotation.
for pattern in 'a ' 'a b ' 'a a b '; do
  letter=$(repeat "$pattern" $((7998 / ${#pattern})))
  for length in 96 996; do
    for wrong_at in 0 $((length / 2)) $((length - 2)); do
      quote="\"${letter:0:wrong_at}x${letter:wrong_at+1:length-wrong_at-1}\""
      compare "$(repeat "$quote" $((1000 / ${#quote})))" "$letter"
    done
  done
done

compare "$(repeat "[$(repeat 'b ' 48)x]" 10)" "$(repeat "[$(repeat 'b ' 48)c]" 80)"
compare "$(repeat '~bbx~' 9)\"x\"" "$(repeat '[bbc]' 1600)"
compare "$(repeat '~bbx~' 9)\"x\"" "$(repeat "[bbc's]" 1142)"

[ -z "$failed" ]
