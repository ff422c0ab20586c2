#!/bin/sh
# Fills a build's quota with eight pieces of the largest size, through the built server. It takes
# some minutes and 33 GiB of disk, so the gate doesn't run it. From the project's top:
#
#     stet build && slow/quota.sh
set -eu

work=$(mktemp -d)
server=
trap '[ -z "$server" ] || { kill "$server"; wait "$server"; }; rm -rf "$work"' EXIT
trap 'exit 1' INT TERM

check() { [ "$1" = "$2" ] || { echo "$3: got $1, and expected $2" >&2; exit 1; }; }

free_gib=$(df -Pk "$work" | awk 'NR == 2 { print int($4 / 1048576) }')
[ "$free_gib" -ge 40 ] || { echo "this needs 40 GiB of free disk" >&2; exit 1; }

export PORT="${PORT:-8089}" DATA="$work/data"
export BUILD_TOKENS=ci:[REDACTED]
export LAB_TOKENS=lena:lena-token-for-tests-only
export TESTER_TOKENS=tom:tom-token-for-tests-only
timeout 30m "${PROGRAM:-tmp/main}" >"$work/log" 2>&1 &
server=$!

url="http://127.0.0.1:$PORT"
call() { curl -s -H 'Authorization: Bearer [REDACTED]' "$@"; }
status() { call -o /dev/null -w '%{http_code}' "$@"; }
new_build() { call "$url/builds" --json "{\"app\":\"maps\",\"version\":\"$1\"}" | cut -d'"' -f4; }
check "$(status --retry 10 --retry-connrefused "$url/healthz")" 200 "the server's health"

printf x >"$work/byte"
truncate -s $((4 * 1024 * 1024 * 1024 - 1)) "$work/largest"
printf x >>"$work/largest"

pieces="$url/builds/$(new_build 1)/pieces"
for n in 1 2 3 4 5 6 7 8; do
  check "$(status -T "$work/largest" "$pieces/$n.apk?density=$n")" 201 "piece $n of 4 GiB"
done

call "$pieces/8.apk" | cmp - "$work/largest"
check "$(status -T "$work/byte" "$pieces/base.apk")" 403 "one byte over the quota"
check "$(status -T "$work/byte" "$pieces/8.APK")" 403 "a name that's taken, over the quota"
check "$(status -T "$work/byte" "$url/builds/$(new_build 2)/pieces/base.apk")" 201 "another build"
check "$(status -T "$work/byte" "$pieces/8.apk?density=8")" 200 "a smaller piece in a full build"
check "$(status -T "$work/byte" "$pieces/base.apk")" 201 "a piece in the room that it left"
check "$(status -T "$work/largest" "$pieces/8.apk?density=9")" 403 "another piece, over the quota"
check "$(status -T "$work/byte" "$pieces/8.apk?density=9")" 409 "another piece, within the quota"
echo passed
