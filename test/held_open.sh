#!/bin/sh
# Runs vehicles that hand their standard output and error to a service outside the run.
set -eu
. "$(dirname "$0")/helpers.sh"

needs_python

# It keeps the streams open. If it's sent "l", it writes to one a second after the sender has gone.
cat > service <<'END'
#!/usr/bin/env python3
import os, socket, time
listener = socket.socket(socket.AF_UNIX)
listener.bind("service.sock")
listener.listen(99)
listener.settimeout(120)
open("listening", "w")
while True:
    sender = listener.accept()[0]
    word, streams, _, _ = socket.recv_fds(sender, 1, 2)
    if word == b"l":
        sender.recv(1)
        time.sleep(1)
        os.write(streams[1], b"from the service\n")
        for stream in streams:
            os.close(stream)
END
cat > hand_over <<'END'
#!/usr/bin/env python3
import socket, sys, time
service = socket.socket(socket.AF_UNIX)
service.connect("service.sock")
socket.send_fds(service, [sys.argv[1].encode()], [1, 2])
if sys.argv[1] == "l":
    time.sleep(120)
END
cat > vehicle <<'END'
#!/bin/sh
./hand_over k
if [ "$6" = "${CRASH:-}" ]; then echo panic >&2; exit 1; fi
exec "$PROGRAM" vehicle "$@"
END

# The wrapper dies of its SIGTERM at once, and the program that it runs takes a while.
cat > wrapper <<'END'
#!/bin/sh
./hand_over l &
sh -c 'trap "sleep 0.5; echo from the program >&2; exit" TERM; sleep 120 & wait'
exit $?
END
chmod +x service hand_over vehicle wrapper

./service &
service=$!
trap 'kill $service' EXIT
until [ -e listening ]; do kill -0 $service; sleep 0.1; done

# The lease is long, so that a busy machine can't make a vehicle overstay.
options="--seed 1 --vehicles 8 --duration 10s --lease 20s --vehicle ./vehicle"

# A crash ends the run early.
expect_exit 3 env CRASH=v2.1 "$PROGRAM" run --out crashed $options --kill-every 100h > report
grep -q '^DOUBT (seed 1): v2.1 ended by itself (exit code 1)$' report
awk '$2 == "v2.1" { at[$3] = $1 } END { exit at["end"] - at["note"] > 3000000 }' crashed/run.log

# Kills hold nothing up. The machine may be busy, so only most of them have to end in half a second.
"$PROGRAM" run --out killed $options --pause-every 200ms > report
grep -q '^SAFE' report
awk '$3 == "kill" { killed[$2] = $1; kills++ }
  $3 == "end" && $2 in killed { took = $1 - killed[$2]; quick += took < 500000; slow += took > 3000000 }
  END { exit !(2 * quick > kills && slow == 0) }' killed/run.log
"$PROGRAM" run --dry-run $options --pause-every 200ms | awk 'NR > 1 { print $1 + 0 }' > planned
awk 'NR == 1 { began = $1 }
  $3 ~ /^(start|kill|pause|resume)$/ && (getline due < "planned") > 0 {
    late += ($1 - began) / 1000000 - due > 3
  }
  END { exit late > 0 }' killed/run.log

# All that's logged in shutting down is kept, though the wrapper has gone.
expect_exit 3 "$PROGRAM" run --out stopped --seed 1 --vehicles 1 --duration 4s --kill-every 100h \
  --vehicle ./wrapper > report
grep -q '^INCONCLUSIVE: 0 conflicts, 0 trespasses, 1 doubt$' report
grep -q ' v1.1 note from the program$' stopped/run.log
grep -q ' v1.1 note from the service$' stopped/run.log
grep -q ' v1.1 end signal 15$' stopped/run.log
