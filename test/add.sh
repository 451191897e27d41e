#!/bin/sh
# Uses the package as a newcomer does, from a project of their own. `stet add` checks the package
# without proved.stet, so it can fail while all of this project's own proofs pass.
set -eu

folder=$(mktemp -d)
trap 'rm -rf "$folder"' EXIT
report=$folder/report

# A clean copy of the package, since other scripts are writing to tmp/.
package=$folder/bufring
mkdir "$package"
tar -c --exclude ./.git --exclude ./tmp --exclude ./out . | tar -x -C "$package"

wrong() {
  echo "$1"
  cat "$report"
  exit 1
}

# passes COMMAND ARGUMENT…: expects a command of stet's to pass, and to cast no doubt on any claim.
passes() {
  stet "$@" > "$report" 2>&1 || wrong "In $project, \`stet $*\` exits with $?:"
  [ "$(tail -n 1 "$report")" = "$1: passed." ] || wrong "In $project, \`stet $*\` should pass:"
  if grep -qiE 'not proved|may be false' "$report"; then
    wrong "In $project, \`stet $*\` doubts a claim:"
  fi
}

project=empty
stet new "$folder/$project" tool empty > "$report" 2>&1 || wrong "Can't make a project:"
cd "$folder/$project"
passes add "$package" local/bufring
