# What the scripts share: starting the built server, and talking to it on one connection.
# The test runner sets PROGRAM and PORT.
set -e
trap 'kill "$pid" 2> /dev/null || true' EXIT

start_server() {
  "$PROGRAM" --listen "127.0.0.1:$PORT" --data data > /dev/null &
  pid=$!
  for _ in $(seq 100); do
    (exec 3<> "/dev/tcp/127.0.0.1/$PORT") 2> /dev/null && return
    sleep 0.1
  done
  echo "the server didn't start"
  exit 1
}

# Reads up to the next blank line into $page.
read_page() {
  page=
  while IFS= read -r -t 30 line <&3 || { echo "no answer"; exit 1; }; [ -n "$line" ]; do
    page+="$line"$'\n'
  done
}

connect() {
  exec 3<> "/dev/tcp/127.0.0.1/$PORT"
  read_page
}

# Sends the line $1, and exits with an error unless the answer contains $2.
ask() {
  printf '%s\n' "$1" >&3
  read_page
  [[ $page == *"$2"* ]] || { echo "${1:0:80} gave: ${page:0:400}"; exit 1; }
}

repeat() { for _ in $(seq "$2"); do printf '%s' "$1"; done; }
