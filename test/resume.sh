#!/bin/sh
# Breaks off downloads from the built server, and resumes them with curl, by README.md's own commands.
set -eu

readme=$(dirname "$0")/../README.md
command -v curl >/dev/null || { echo "this needs curl" >"$SKIP_FILE"; exit 0; }

export BUILD_TOKENS=ci:[REDACTED]
export LAB_TOKENS=lena:lena-token-for-tests-only
export TESTER_TOKENS=tom:[REDACTED]
timeout 10m "$PROGRAM" >log 2>&1 &
server=$!
trap 'kill "$server"; wait "$server"' EXIT
trap 'exit 1' INT TERM

url=$URL
ci='Authorization: Bearer [REDACTED]'
tester='Authorization: Bearer [REDACTED]'

check() { [ "$1" = "$2" ] || { echo "$3: got $1, and expected $2" >&2; exit 1; }; }
exit_of() { ("$@") >&2 && echo 0 || echo $?; }

machine() { curl -fsS -H "$ci" "$@"; }
new_build() { machine "$url/builds" --json "{\"app\":\"maps\",\"version\":\"$1\"}" | cut -d'"' -f4; }
upload() { machine -T "$1" "$url/builds/$id/pieces/base.apk" -o uploaded; }
upload_text() { printf %s "$1" >text; upload text; }
publish() { machine -X POST "$url/builds/$id/publish" -o /dev/null; }
download() { curl -s "$url/builds/$id/pieces/base.apk" -H "$tester" "$@"; }

# Runs the block of README.md whose comment begins with these words.
from_readme() { eval "$(sed -n "/^    # $1/,/^\$/p" "$readme")" 2>>curl.log; }
start() { from_readme 'Start a download'; }
resume() { from_readme 'Resume it'; }

# Runs a command until the file has this many MiB, when the system kills curl with no warning.
broken_off_at() {
  (ulimit -c 0; ulimit -f $(($1 * 2048)); "$2") || true
  check "$(($(wc -c <base.apk)))" $(($1 << 20)) "the bytes before the break"
}

# Expects a command to take base.apk from one text to another, with this exit code.
expect() {
  before=$1 code=$2 after=$3
  shift 3
  printf %s "$before" >base.apk
  check "$(exit_of "$@") $(cat base.apk)" "$code $after" "$* after $before"
}

curl -fs --retry 10 --retry-connrefused "$url/healthz" -o /dev/null

# A piece is replaced while its download is broken off.
id=$(new_build 1)
upload_text 0123456789
expect older 0 0123456789 start
expect 0123 0 0123456789 resume
upload_text abcdefghij
for stage in true publish; do
  $stage
  expect 0123 33 0123 download -o base.apk -C -
  expect 0123 33 0123 resume
  twice=$(download -r 4- -H "If-Range: $(cat base.etag)" -H 'If-Range: "other"' -o /dev/null -w '%{http_code}')
  check "$twice" 400 "two If-Range headers"
done

expect 0123 0 abcdefghij start
expect abcd 0 abcdefghij resume

# A piece that's gone isn't taken for one that was replaced.
machine -X DELETE "$url/builds/$id"
expect abcd 22 abcd resume

# A large download breaks off twice, and its build is published before it ends.
id=$(new_build 2)
head -c $((100 << 20)) /dev/urandom >large
upload large
broken_off_at 30 start
broken_off_at 60 resume
publish
check "$(exit_of resume)" 0 "finishing the large piece"
cmp base.apk large
check "$(sha256sum base.apk | cut -d' ' -f1)" "$(sed 's/.*"sha256":"\([^"]*\)".*/\1/' uploaded)" "its sha256"
