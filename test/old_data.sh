#!/bin/bash
# Opens a data folder that was written before there were moments. It has the README's evening.
set -e
tar xzf "$(dirname "$0")/before-moments.tar.gz" --no-same-owner
export CAPTAIN_TOKENS=kim:0123456789abcdef-kim
trap 'kill "$server" 2>/dev/null || true' EXIT

exec 4< <(exec "$PROGRAM" --listen "127.0.0.1:$PORT")
server=$!
read -r -t 60 _ <&4

exec 3<>"/dev/tcp/127.0.0.1/$PORT"
cat >&3 <<END
LOGIN 0123456789abcdef-kim
STATUS
SHEET finn
TRACK ana
WHO gangplank
WHO swan
PUBLISH 4
QUIT
END

cat <&3 > replies
diff replies - <<END
OK captain kim
  out: ana, bex, dev
  proposal: 4
  published: 4, with sheets for cleo, eli, finn, sam
OK friday
  COVER   2:10-2:30 prop gangplank (quay) for dev, right to right in sailor: Set it on the blue spikes
  SKIP    12:05-12:25 lift swan (ball): it goes to eli lifting cleo
OK finn, friday: plan 4
  0:00-2:00 entrance fishwife-1 (quay), left to left in oilskin: Lead the basket line
  8:00-8:10 line last-call (tavern), right to right in sailor: "Time, gentlemen!"
  12:05-12:25 lift swan (ball), lifted by finn, left to right in formal: On the key change
OK
  dev: is out
  finn
  sam: can't change oilskin to sailor and cross left to right (takes 1:25 of 0:10) after fishwife-1
OK proposal 4: ready
  finn lifting ana: ana is out
  eli lifting cleo
OK proposal 4: ready
OK published: 4, with sheets for cleo, eli, finn, sam
END

kill "$server"
wait "$server"
