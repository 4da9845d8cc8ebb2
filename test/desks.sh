#!/bin/bash
# Fills a desk with the largest drafts, for the largest letters, and works on them.
. "$(dirname "$0")/client.sh"

# Each quotation nearly matches at every word of the draft, which has 200 lines and 8,000 bytes.
reply=$(repeat "\"$(repeat 'a ' 48)bb\"" 10)
row=$(repeat 'a ' 19)
draft=$(repeat "${row}a"$'\n' 199; printf '%s' "${row}bc")
[ ${#reply} = 1000 ] && [ ${#draft} = 8000 ] || { echo "these aren't the largest"; exit 1; }
numbers=$(seq -s , 10)

start_server
connect
ask 'join ada sealing wax' 'Welcome, ada.'
for number in $(seq 10); do
  ask "reply $reply" "Letter $number is missing."
  for _ in $(seq 7); do ask "reply $number $reply" 'Your reply joins the others.'; done
done

ask 'join bob penny black' 'Welcome, bob.'
for kept in 'A .' 'B .' 'C .' 'D /keep' 'E /keep'; do
  ask "write $numbers" 'Write away.'
  ask "$draft"$'\n'"${kept#* }" "It's on your desk as draft ${kept% *}."
done

kill -9 "$pid"
wait "$pid" 2> /dev/null || true
start_server

# Reading a desk isn't rationed, so many readers mustn't hold up a post. If each took its turn
# without a pause, the post would wait for at least as long as 20 desks take.
connect
ask 'login bob penny black' 'Welcome back'
start=${EPOCHREALTIME/[.,]/}
ask 'desk' "Draft E, for $numbers: doesn't fit."
one_desk=$((${EPOCHREALTIME/[.,]/} - start))

readers=()
for _ in $(seq 20); do
  exec {reader}<&3
  readers+=("$reader")
  connect
  ask 'login bob penny black' 'Welcome back'
done

flood=$(repeat $'desk\n' 5)
for reader in "${readers[@]}"; do printf '%s\n' "$flood" >&"$reader"; done
sleep 0.2
start=${EPOCHREALTIME/[.,]/}
ask 'burn E' 'Draft E is burned.'
waited=$((${EPOCHREALTIME/[.,]/} - start))
if [ "$waited" -ge $((one_desk * 10)) ]; then
  echo "a post waited $waited us, and one desk takes $one_desk us"
  exit 1
fi

ask 'desk A' "200 | ${row}bc"
ask 'insert A 1 a' 'Refused: a letter can have up to'
ask "amend A 200 ${row}bbb" 'Refused: a letter can have up to'
ask 'insert A 201' "Draft A, for $numbers: doesn't fit."
ask 'send A' "Refused: your letter doesn't fit"
ask "amend A 200 ${row}bb" "Draft A, for $numbers: fits."
ask "address A $numbers" "Draft A, for $numbers: fits."
ask 'send A' 'Your letter fits'
ask 'desk A' "there's no draft A"
