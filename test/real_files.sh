#!/bin/sh
# Tries what only a real file system shows: programs in use, links, modes and reused inodes.
set -eu

same() { [ "$1" = "$2" ] || { printf 'expected: %s\nbut got: %s\n' "$2" "$1"; exit 1; }; }

# queue NAME OPERATION...
queue() {
  name=$1
  shift
  printf '%s\n' "$@" | "$PROGRAM" queue app "$name" - > /dev/null
}

mkdir app outside
echo precious > outside/file

# A running program is replaced, and the new one keeps its mode.
cp "$(command -v sleep)" app/sleep
app/sleep 30 &
running=$!
trap 'kill $running 2> /dev/null' EXIT
until [ "$(cat /proc/$running/comm)" = sleep ]; do sleep 0.01; done
printf '#!/bin/sh\necho new\n' > new
chmod 750 new
queue upgrade 'replace new sleep'
same "$("$PROGRAM" finish app)" 'applied upgrade'
same "$(app/sleep) $(stat -c %a app/sleep)" 'new 750'

# Links, pipes and odd names are moved and deleted as they are, and no link is followed.
mkdir app/old
ln -s ../../outside app/old/link
ln -s ../outside app/link
mkfifo app/pipe
touch "$(printf 'app/old/\377\nx')" "$(printf 'app/\377')"
queue odd 'delete-tree old' 'move link moved' 'delete pipe' "$(printf 'delete \377')"
same "$("$PROGRAM" finish app)" 'applied odd'
same "$(echo app/*)" 'app/moved app/sleep'

# Nor is a link that takes a folder's place after the batch is queued.
mkdir app/plugins
queue plugin 'add new plugins/planted'
rmdir app/plugins
ln -s ../outside app/plugins
same "$("$PROGRAM" finish app)" "blocked plugin: plugins isn't a folder"
same "$(echo outside/*)" outside/file

# A reinstall is noticed, though the file has the same inode, size, time and contents.
cp -a new app/tool
queue uninstall 'delete tool'
sleep 0.05
cp -a new app/tool
same "$("$PROGRAM" finish app)" 'blocked uninstall: tool has changed since the batch was queued'

# The session opens even if the result can't be printed.
queue unseen 'mkdir unseen'
"$PROGRAM" finish app > /dev/full 2> warning
grep -q "warning: couldn't print the result" warning
"$PROGRAM" finish app > /dev/full 2>&1
"$PROGRAM" finish app >&- 2>&-
same "$("$PROGRAM" finish app)" 'applied unseen'

# A queue that others could have written isn't obeyed.
queue planted 'delete tool'
chmod 777 app/.finish-updates
code=0
"$PROGRAM" finish app 2> /dev/null || code=$?
same "$code $(app/tool)" '3 new'
