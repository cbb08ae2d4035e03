#!/bin/sh
# A program has a file mapped, and a page of it is dirty when a batch is queued.
set -eu

skip() { echo "$1" > "$SKIP_FILE"; exit 0; }

python3 -c 'import mmap' || skip "there's no Python to map a file with"
case $(stat -f -c %T .) in
  ext* | xfs | btrfs) ;;
  *) skip "this file system may not date a write through a map" ;;
esac

python3 - <<'END'
import mmap, os, subprocess, time

def shell(command):
    return subprocess.run(command, shell=True, check=True, text=True, stdout=subprocess.PIPE).stdout

# Modes only stop root once it has given up these rights.
plain = "setpriv --bounding-set -dac_override,-dac_read_search"
if os.getuid() != 0 or subprocess.run(f"{plain} true", shell=True).returncode != 0:
    plain = ""

def check(batch, writes_again, setup):
    shell("rm -rf app r && mkdir -p app/d r && echo v2 > r/v2 && printf 0000 > app/d/db")
    with open("app/d/db", "r+b") as file, mmap.mmap(file.fileno(), 0) as db:
        shell(setup)
        db[:] = b"old!"
        shell(f'echo "{batch}" | {plain} "$PROGRAM" queue app b -')
        time.sleep(0.05)
        if writes_again:
            db[:] = b"NEW!"
        db.flush()

    result = shell('"$PROGRAM" finish app')
    if writes_again:
        assert result == "blocked b: d/db has changed since the batch was queued\n", (batch, result)
        assert shell("cat app/d/db") == "NEW!"
    else:
        assert result == "applied b\n", (batch, result)

for writes_again in False, True:
    for batch in [
        "replace r/v2 d/db", "delete d/db", "delete-tree d", "move d n\ndelete n/db", "install r d",
    ]:
        for setup in [
            "true",
            "echo v2 > r/db",
            "chmod 0 app/d/db",
            "mkfifo app/d/pipe && ln -s absent app/d/link",
            "for i in $(seq 100); do echo $i > app/d/$i; done",
        ]:
            check(batch, writes_again, setup)
END
