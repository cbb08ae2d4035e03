#!/bin/sh
# Switches a link to the next download while `queue` is copying from the one before.
set -eu

same() { [ "$1" = "$2" ] || { printf 'expected: %s\nbut got: %s\n' "$2" "$1"; exit 1; }; }
skip() { echo "$1" > "$SKIP_FILE"; exit 0; }

strace -o /dev/null true || skip "strace can't run here"

# try SWAP stops `queue` at its first copy, and runs SWAP before it goes on.
try() {
  rm -rf app dl calls
  mkdir -p app dl/2/r dl/3/r
  for v in 2 3; do for name in a b c; do echo $v > dl/$v/r/$name; done; done
  ln -s 2 dl/latest
  echo 'install r editor' > batch

  strace -f -o calls -e inject=fchmod:signal=STOP:when=1 \
    "$PROGRAM" queue app e batch --from dl/latest > /dev/null 2>&1 &
  tracer=$!
  until grep -qs 'stopped by SIGSTOP' calls; do kill -0 $tracer; sleep 0.01; done
  eval "$1"
  kill -CONT "$(sed -n '1s/ .*//p' calls)"
  code=0
  wait $tracer || code=$?
  same "$code $("$PROGRAM" status app)$(ls app/.finish-updates)" '3 '
}

try 'ln -s 3 dl/new && mv -T dl/new dl/latest'
try 'mv dl/2/r dl/2/old && mv dl/3/r dl/2/r'
try 'rm -r dl/2/r && cp -r dl/3/r dl/2/r'  # The new folder may get the old one's inode.
