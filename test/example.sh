#!/bin/sh
# Runs README.md's example on the built server, and checks what the page says that it gives.
set -eu

readme=$(dirname "$0")/../README.md
command -v curl >/dev/null || { echo "this needs curl" >"$SKIP_FILE"; exit 0; }

# Prints the commands between the lines of README.md that begin with these words.
commands() { sed -n "/^$1/,/^$2/s/^    //p" "$readme"; }

eval "$(commands 'Then start it' 'Run the rest' | grep -vx tmp/main)"
timeout 10m "$PROGRAM" >log 2>&1 &
server=$!
trap 'kill "$server"; wait "$server"' EXIT
trap 'exit 1' INT TERM

check() { [ "$1" = "$2" ] || { echo "$3: got $1, and expected $2" >&2; exit 1; }; }

curl -fs --retry 10 --retry-connrefused "$URL/healthz" -o /dev/null

# The example's replies go to one file, each on a line of its own, and their statuses to another.
curl() { command curl -s -w '%{stderr}%{http_code} ' "$@" 2>>statuses | awk 1; }
eval "$(commands 'Run the rest' '## ' | sed "s|http://127.0.0.1:8080|$URL|")" >replies

# Prints the values of one field in the reply that's so many from the end.
values() { tail -n "$1" replies | head -n 1 | grep -o "\"$2\":\"[^\"]*" | cut -d'"' -f4 | paste -sd '|'; }

check "$(cat statuses)" "201 201 201 201 201 201 201 201 201 200 200 200 200 409 200 200 200 " "the statuses"
check "$(values 7 name)" "base.apk|arm64.apk|xxhdpi.apk|fr.apk" "the list"
check "$(values 7 message)" "cart can't work without pay|pay needs nfc, which the device lacks" "left_out"
check "$(tail -n 6 replies | head -n 1)" "sample bytes" "the download"
check "$(values 5 name)" "armv7.apk|cart.apk|pay.apk" "the unused pieces"
check "$(values 4 error)" cannot_install "insisting on cart"
check "$(values 3 device)" pixel "cannot_run"
check "$(values 1 name)" "base.apk|arm64.apk|xxhdpi.apk|fr.apk|pay.apk" "the list for only=pay"
