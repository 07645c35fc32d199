# Helpers for the scripts that run README.md's own commands.
readme=$(dirname "${BASH_SOURCE[0]}")/../README.md

fail() { echo "$1" >&2; exit 1; }

# Prints the first indented block after the line that begins with $1.
readme_block() {
  awk -v start="$1" '
    index($0, start) == 1 { found = 1 }
    found && /^    / { print; begun = 1; next }
    begun { exit }' "$readme"
}

run_readme() {
  local commands
  commands=$(readme_block "$1")
  [ -n "$commands" ] || fail "README.md has no commands after \"$1\""
  eval "$commands"
}
