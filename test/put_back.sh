#!/bin/sh
# Kills a start at each rename and sync of an update that puts files back. On real change times, the
# next start has to tell its own renames from a reinstall.
set -eu

same() { [ "$1" = "$2" ] || { printf 'expected: %s\nbut got: %s\n' "$2" "$1"; exit 1; }; }
skip() { echo "$1" > "$SKIP_FILE"; exit 0; }

# Modes don't stop root.
lock() { chmod 555 app/p; [ ! -w app/p ] || chattr +i app/p; }
unlock() { chattr -i app/p 2> /dev/null || true; chmod 755 app/p; }

strace -o /dev/null true || skip "strace can't run here"
mkdir -p app/p
trap unlock EXIT
lock || skip "no folder can be made unchangeable here"
echo old > old

# try CALL NUMBER REINSTALL kills a start at that system call. It sets `code` to 0 if there's none.
try() {
  unlock
  rm -r app
  mkdir -p app/p
  cp -a old app/a
  cp old app/one
  ln app/one app/two
  ln app/one app/three
  echo 'delete a' | "$PROGRAM" queue app remove - > /dev/null
  printf 'delete %s\n' one two three | "$PROGRAM" queue app links - > /dev/null
  echo 'add old p/f' | "$PROGRAM" queue app refused - > /dev/null
  lock

  code=0
  { strace -o /dev/null -e "inject=$1:signal=KILL:when=$2" "$PROGRAM" finish app; } \
    > /dev/null 2>&1 || code=$?
  [ "$code" = 0 ] || same "$code" 137

  outcome='applied remove'
  left=app/p
  if [ "$3" = yes ] && [ -e app/a ]; then
    sleep 0.02
    cp -a old app/a
    outcome='blocked remove: a has changed since the batch was queued'
    left='app/a app/p'
  fi

  same "$("$PROGRAM" finish app)" "$outcome
applied links
blocked refused: p/f can't be changed: permission denied"
  same "$(echo app/*)" "$left"
}

for call in renameat2 fsync; do
  for reinstall in no yes; do
    number=0
    code=137
    while [ "$code" != 0 ]; do
      number=$((number + 1))
      try "$call" "$number" "$reinstall"
    done

    [ "$number" -gt 12 ]  # So the kills did happen: there are twelve lifts and returns.
  done
done
