#!/bin/bash
# Opens data folders that older programs wrote.
set -e
export CAPTAIN_TOKENS=kim:0123456789abcdef-kim
trap 'kill "$server" 2>/dev/null || true' EXIT

# Sends standard input to a server on the named folder, and saves the replies.
converse() {
  rm -rf data
  tar xzf "$(dirname "$0")/$1.tar.gz" --no-same-owner
  exec 4< <(exec "$PROGRAM" --listen "127.0.0.1:$PORT")
  server=$!
  read -r -t 60 _ <&4

  exec 3<>"/dev/tcp/127.0.0.1/$PORT"
  cat >&3
  cat <&3 > replies
  kill "$server"
  wait "$server"
}

# This has the README's evening.
converse before-moments <<END
LOGIN 0123456789abcdef-kim
STATUS
SHEET finn
TRACK ana
WHO gangplank
WHO swan
PUBLISH 4
QUIT
END

diff replies - <<END
OK captain kim
  out: ana, bex, dev
  proposal: 4
  published: 4, with sheets for cleo, eli, finn, sam
OK friday
  COVER   2:10-2:30 prop gangplank (quay) for dev, right to right in sailor: Set it on the blue spikes
  SKIP    12:05-12:25 lift swan (ball): it goes to eli lifting cleo
OK finn, friday: plan 4
  0:00-2:00 entrance fishwife-1 (quay), left to left in oilskin: Lead the basket line
  8:00-8:10 line last-call (tavern), right to right in sailor: "Time, gentlemen!"
  12:05-12:25 lift swan (ball), lifted by finn, left to right in formal: On the key change
OK
  dev: is out
  finn
  sam: can't change oilskin to sailor and cross left to right (takes 1:25 of 0:10) after fishwife-1
OK proposal 4: ready
  finn lifting ana: ana is out
  eli lifting cleo
OK proposal 4: ready
OK published: 4, with sheets for cleo, eli, finn, sam
END

# Ana and Cleo are out, and Bex's entrance was TO CUT and has been cut. That counts as chosen.
converse before-forced-cuts <<END
LOGIN 0123456789abcdef-kim
IN ana cleo
PROPOSE
QUIT
END

diff replies - <<END
OK captain kim
OK out: nobody
  s: 2 as usual, 1 cut
OK proposal 3: ready
END
