#!/bin/sh
# Supersedes a release on a real disk, with a kill or a full disk at each of these system calls.
set -eu

same() { [ "$1" = "$2" ] || { printf 'expected: %s\nbut got: %s\n' "$2" "$1"; exit 1; }; }
skip() { echo "$1" > "$SKIP_FILE"; exit 0; }

strace -o /dev/null true || skip "strace can't run here"
for release in r1 r2 r3; do
  mkdir -p "$release/lib"
  echo "$release" > "$release/run"
  ln -s ../run "$release/lib/$release"
  echo "install $release editor" > "$release.batch"
done

# try CALL FAULT NUMBER causes the fault at that system call, if there's such a one.
try() {
  rm -rf app
  mkdir app
  cp -a r1 app/editor
  "$PROGRAM" queue app editor r2.batch > /dev/null

  code=0
  { strace -o calls -e "inject=$1:$2:when=$3" "$PROGRAM" queue --supersede app editor r3.batch; } \
    > output 2> /dev/null || code=$?

  if [ "$code" = 0 ]; then
    same "$(cat output)" 'canceled editor
queued editor'
  else
    case $2 in signal=*) same "$code" 137 ;; *) same "$code" 3 ;; esac
    same "$(cat output)" ''
  fi

  ls app/.finish-updates > left
  result=$("$PROGRAM" finish app)
  if [ "$code" != 0 ] && [ "$result" = 'applied editor' ]; then
    diff -r --no-dereference r2 app/editor
  else
    same "$result" 'canceled editor
applied editor'
    diff -r --no-dereference r3 app/editor
  fi

  same "$(ls app/.finish-updates)" state.json
}

for call in mkdirat symlinkat /^rename fsync unlinkat; do
  for fault in signal=KILL error=ENOSPC; do
    number=1
    while :; do
      try "$call" "$fault" "$number"
      grep -q -e INJECTED -e SIGKILL calls || break
      number=$((number + 1))
    done

    [ "$number" -gt 1 ]  # So the fault did happen.
    same "$code $(cat left)" '0 batch-1
state.json'
  done
done
