#!/usr/bin/env bash
# Runs README.md's example on the built server, and checks the reply that it shows.
set -u
. "$(dirname "$(realpath "$0")")/readme.bash"
trap 'kill $SERVER 2>/dev/null; wait' EXIT

# The program is already built.
stet() { mkdir tmp && ln -s "$PROGRAM" tmp/main; }

expect_reply() { [ -n "$1" ] && grep -qF "$1" replies || fail "no reply has $1: $(cat replies)"; }

run_readme "These commands need"
run_readme "The admin sets up"
run_readme "The model forecasts" >replies
expect_reply '{"batch":3,'
expect_reply "$(readme_block "Its reply begins" | tr -d ' \n')"

run_readme "To judge several weeks" >replies
expect_reply '"orders":{"scored":0,"open":1,'
expect_reply '{"total":0,"orders":[]}'

run_readme "A model or a planner can take back" >replies
expect_reply '{"batch":1,"withdrawn_at":'
