#!/usr/bin/env bash
# Backs up and restores the built server with README.md's own commands.
set -u
. "$(dirname "$(realpath "$0")")/readme.bash"
export ADMIN_TOKEN=the-admin-token-for-this-script
mkdir tmp && ln -s "$PROGRAM" tmp/main
trap 'kill $SERVER 2>/dev/null; wait' EXIT

api() { local key=$1 path=$2; shift 2; curl -s "$URL$path" -H "Authorization: Bearer $key" "$@"; }
batches() { grep -o '"batch":[0-9]*' | cut -d: -f2; }
listed() { api "$stat" '/forecasts?product=oslo&market=SE&week=2030-W01' | batches; }

send() {
  api "$stat" /forecasts -d '{"forecasts":[{"product":"oslo","market":"SE","week":"2030-W01","units":10}]}' |
    batches
}

await_server() {
  for _ in $(seq 300); do
    curl -sf "$URL/healthz" >/dev/null && return
    sleep 0.1
  done

  fail "the server didn't start"
}

tmp/main & SERVER=$!
await_server
api $ADMIN_TOKEN /markets/SE -X PUT -d '{"name":"Sweden"}'
api $ADMIN_TOKEN /products/oslo -X PUT -d '{"name":"Oslo","group":""}'
stat=$(api $ADMIN_TOKEN /accounts -d '{"name":"stat","role":"model"}' | sed 's/.*"key":"\([^"]*\)".*/\1/')
for batch in $(seq 100); do [ "$(send)" = "$batch" ] || fail "batch $batch wasn't saved"; done

run_readme "To back up"
await_server
[ "$(send)" = 101 ] || fail "the server didn't carry on after the backup"

run_readme "To restore"
await_server
[ "$(listed)" = "$(seq 100)" ] || fail "the restored server doesn't list exactly the first 100"
[ "$(send)" = 101 ] || fail "the next batch after the restore isn't 101"

mv backup.tgz whole.tgz
head -c $(($(wc -c <whole.tgz) / 2)) whole.tgz >backup.tgz
run_readme "To restore" && fail "half of a backup was restored"
tmp/main & SERVER=$!
await_server
[ "$(listed)" = "$(seq 101)" ] || fail "a restore that failed changed the data"

mv whole.tgz backup.tgz
kill -KILL $SERVER
run_readme "To back up"
await_server

kill $SERVER && wait $SERVER && rm -r data
run_readme "To restore"
await_server
[ "$(listed)" = "$(seq 100)" ] || fail "a lost folder wasn't restored from the last clean backup"
