#!/bin/bash
# Runs the README's evenings through the built server, and reads a sheet after killing it.
set -e
demo="$(dirname "$0")/../demo/harbor-lights.txt"
export CAPTAIN_TOKENS=kim:0123456789abcdef-kim CAST_TOKENS=finn:0123456789abcdef-finn
trap 'kill "$server" 2>/dev/null || true' EXIT

start() {
  exec 4< <(exec "$PROGRAM" --listen "127.0.0.1:$PORT")
  server=$!
  read -r -t 60 _ <&4
}

# Sends standard input as the given person, and prints the replies.
console() {
  exec 3<>"/dev/tcp/127.0.0.1/$PORT"
  { echo "LOGIN 0123456789abcdef-$1"; cat; echo QUIT; } >&3
  cat <&3
}

start
console kim < "$demo" | uniq | diff - <(printf 'OK captain kim\nOK\n')
console kim > evening <<END
NIGHT friday
OUT ana bex dev
PROPOSE
CUT fishwife-2
CUT hornpipe-2
CUT table-toss
PUBLISH 4
END
tail -n 1 evening | diff - <(echo 'OK published: 4, with sheets for cleo, eli, finn, sam')

kill -KILL "$server"
wait "$server" || true
start
console finn < /dev/null > sheet
diff sheet - <<END
  COVER   2:10-2:30 prop gangplank (quay) for dev, right to right in sailor: Set it on the blue spikes
  SKIP    12:05-12:25 lift swan (ball): it goes to eli lifting cleo
OK finn, friday: plan 4
END

console kim > evening <<END
MOMENT LINE toast tavern 6:10-6:15 essential dev Raise the mug
KNOWS eli DUTY toast
NIGHT saturday
OUT dev
PROPOSE
CUT hornpipe-2
CUT table-toss
PUBLISH 7
SHEET eli
END
tail -n 2 evening | diff - <(cat <<END
  COVER   6:10-6:15 line toast (tavern) for dev, during hornpipe-1: Raise the mug
OK eli, saturday: plan 7
END
)

kill "$server"
wait "$server"
