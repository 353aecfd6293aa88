#!/usr/bin/env bash
# Runs README.md's own commands to back up and restore the data, and checks what it says of bad copies.
set -euo pipefail
readme=$(dirname "$0")/../README.md
export ORGANIZER_NAME=olga ORGANIZER_PASSWORD='a long password'
mkdir tmp
ln -s "$PROGRAM" tmp/main
trap 'for job in $(jobs -p); do kill "$job"; done' EXIT

expect() { [[ $1 == $2 ]] || { echo "line ${BASH_LINENO[0]}: got $1, and not $2" >&2; exit 1; }; }

# Prints the Nth block of commands in README.md's section.
step() {
  awk -v wanted="$1" '/^## / { here = /Backing up/ } /^```$/ { shown = 0 } shown
    here && /^```sh/ { shown = ++seen == wanted }' "$readme"
}

start() {
  sh -c "exec env $1" >/dev/null 2>log &
  server=$!
  curl -fs --retry 30 --retry-delay 1 --retry-all-errors "$URL/healthz" >/dev/null
}

stop() { kill "$server"; wait "$server"; }
pick() { python3 -c "import json, sys; it = json.load(sys.stdin); print($1)"; }
unpadded_size() { python3 -c "import sys; print(len(sys.stdin.buffer.read().rstrip(b'\0')))"; }
call() { curl -fsS -H "Authorization: Bearer $1" "${@:2}"; }
entry_count() { call "$bo" "$contest/entries" | pick 'len(it["entries"])'; }

token() {
  curl -fsS "$URL/$1" --json "{\"name\":\"$2\",\"password\":\"a long password\"}" | pick 'it["token"]'
}

entry='scene,label,left,top,right,bottom,confidence
p,milk,0,0,10,10,0.9
a,milk,0,0,10,10,0.9'
terms='{"title":"Milk","public_scenes":["p"],"private_scenes":["a"],"labels":["milk"]}'

start tmp/main
olga=$(token login olga)
bo=$(token join bo)
contest=$URL/contests/$(call "$olga" "$URL/contests" --json "$terms" | pick 'it["id"]')
call "$olga" -X PUT "$contest/answers" --data-binary "$entry"
call "$olga" "$contest/vendors" --json '{"name":"bo"}' >/dev/null
call "$olga" -X POST "$contest/open" >/dev/null
journal=$(basename "$(grep -l Milk data/state.[01])")
size_before_entries=$(unpadded_size <"data/$journal")
for _ in 1 2; do call "$bo" "$contest/entries" --data-binary "$entry" >/dev/null; done
cp -a data bad-copy
stop
expect "$(sh -c "$(step 1)")" 'Backed up'
expect "$(stat -c %a backup.tar.gz)" 600
rm -r data

# A copy that's cut short starts without the entries, and logs the line that README.md shows.
truncate -s $((size_before_entries + 19)) "bad-copy/$journal"
start 'DATA=bad-copy tmp/main'
expect "$(entry_count)" 0
stop
expect "$(cat log)" "*$(grep -o 'journal: state has.*' "$readme" | sed -E 's/[0-9]+/*/g')*"

# A backup that's cut short isn't restored.
mv backup.tar.gz whole
for kept in 0 $(($(wc -c <whole) / 2)) -1; do
  head -c "$kept" whole >backup.tar.gz
  expect "$(sh -c "$(step 2)" 2>/dev/null || echo refused)" refused
  test ! -e restored
done

# A whole one is, but never over a folder that has data.
mv whole backup.tar.gz
expect "$(sh -c "$(step 2)")" Restored
expect "$(sh -c "$(step 2)" 2>/dev/null || echo refused)" refused
start "$(step 3)"
expect "$(entry_count)" 2
call "$olga" -X POST "$contest/close"
ranking=$(curl -fs --retry 30 --retry-delay 1 --retry-all-errors "$contest/ranking")
expect "$ranking" '{"places":\[{"rank":1,"vendor":"bo","score":1.000000}\]}'
stop
