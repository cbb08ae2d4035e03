#!/bin/sh
# Upgrades a large release on a real disk, with modes, times and links, while each start is killed.
set -eu
count=${COUNT:-2500}

same() { [ "$1" = "$2" ] || { printf 'expected: %s\nbut got: %s\n' "$2" "$1"; exit 1; }; }
queue() { echo "$2" | "$PROGRAM" queue app "$1" - 2>&1 || echo "exit $?"; }

# Describes a tree, apart from the user's own files.
listing() {
  (cd "$1" && find . \( -path ./config -o -path ./data \) -prune \
    -o -type f -printf '%p %m %T@\n' -o -printf '%p %y %m %l\n' | sort)
}

check_installed() {
  listing "$1" > expected
  listing app/editor | diff -a expected -
  diff -r --no-dereference -x config -x data "$1" app/editor
}

umask 022
mkdir -p app r1/lib r1/empty r1/a/b/c/d/e
for i in $(seq "$count"); do echo "$i" > "r1/lib/$i"; done
for i in $(seq 368); do ln -s "$i" "r1/lib/$i.so"; done
ln -s ../../../../../lib/1 r1/a/b/c/d/e/deep
ln -s ../../.. r1/a/b/c/top
ln -s link r1/link
ln -s "$(printf 'absent/\377')" "$(printf 'r1/.odd\377\nname')"
echo default > r1/config
chmod 775 r1/lib/1 r1/empty

umask 077
same "$(queue e1 'install r1 editor config data/saves')" 'queued e1'
same "$("$PROGRAM" finish app)" 'applied e1'
check_installed r1

# One changed file is all that's copied.
mv r1 r2
echo 7 > r2/lib/2
rm -r r2/a/b/c/d
same "$(queue e2 'install r2 editor config data/saves')" 'queued e2'
same "$("$PROGRAM" plan app | sort)" 'add editor/lib/2
delete editor/a/b/c/d
delete editor/lib/2'
same "$(cat app/.finish-updates/batch-1/*)" 7

echo mine > app/editor/config
mkdir -p app/editor/data/saves
echo 1 > app/editor/data/saves/one
mv r2/lib r2/lib64
mkdir r2/lib
same "$(queue e3 'install r2 editor config data/saves')" 'queued e3'

hundredths=1
while :; do
  code=0
  timeout --foreground --preserve-status -s KILL "${hundredths}e-2" "$PROGRAM" finish app > result \
    || code=$?
  [ "$code" = 137 ] || break
  hundredths=$((hundredths + 1 + hundredths / 4))
done

same "$code $(cat result)" '0 applied e2
applied e3'
chmod 755 r2/lib  # A folder on both sides has kept its old mode.
check_installed r2
same "$(cat app/editor/config app/editor/data/saves/one)" 'mine
1'

# A pipe is never opened, on either side, and a refusal leaves nothing behind.
for make in mkfifo 'ln -s /etc' 'ln -s ../../r2' 'ln -s ./1' 'ln -s 1/' 'ln -s ../a/../lib'; do
  $make r2/lib/x
  same "$(queue e4 'install r2 copy')" "finish-updates: e4 is refused: r2/lib/x can't be installed
exit 1"
  rm r2/lib/x
done

same "$(ls app/.finish-updates)" state.json
mkfifo app/editor/lib/x
touch r2/lib/x
same "$(queue e4 'install r2 editor config data/saves')" 'queued e4'
same "$("$PROGRAM" finish app)" 'applied e4'
check_installed r2

# Removing a release of hard links sets the change time of every installed file.
cp -al app/editor r3
touch r3/new
same "$(queue e5 'install r3 editor')" 'queued e5'
rm -r r3
same "$("$PROGRAM" finish app)" 'applied e5'

# Saves that are reached through a link stay at their path.
mv app/editor/data disk
ln -s "$PWD/disk" app/editor/data
same "$(queue e6 'install r2 editor data/saves')" \
  "finish-updates: e6 is refused: editor/data isn't a folder
exit 1"
same "$(queue e6 'install r2 editor config data data/saves')" 'queued e6'
same "$("$PROGRAM" finish app)" 'applied e6'
same "$(cat app/editor/data/saves/one)" 1
