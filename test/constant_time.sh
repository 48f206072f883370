#!/bin/sh
# Counts the instructions of every single call, so the answer doesn't depend on how busy the machine
# is, and one long call can't hide among short ones. The longest of each kind has to be exactly as
# long with many tasks as with few.
set -e
command -v valgrind > /dev/null || { echo "valgrind isn't installed" > "$SKIP_FILE"; exit 0; }
mkdir -p tmp
# An optimized build would inline the functions that are counted.
stet build bench/instructions.stet --dev -o tmp/instructions

symbol() { nm tmp/instructions | grep -o "instructions\.$1#.*"; }

# Prints the most instructions that one call of this function took, with this many tasks. Callgrind
# counts only inside it, and writes out its count each time that it returns.
longest() {
  counts=$(mktemp tmp/instructions.XXXXXX)
  valgrind -q --tool=callgrind --combine-dumps=yes --callgrind-out-file="$counts" \
    --toggle-collect="$1" --dump-after="$1" $3 tmp/instructions "$2"
  awk '/^summary:/ && $2 > most { most = $2 } END { print most + 0 }' "$counts"
  rm "$counts"
}

check() {
  few=$(longest "$(symbol "counted_$1")" 16 "$2")
  many=$(longest "$(symbol "counted_$1")" 256 "$2")
  echo "$1: at most $few instructions with 16 tasks, and $many with 256"
  [ "$few" -gt 0 ] && [ "$few" -eq "$many" ]
}

# One after another, these can take over a minute.
check submit & checks=$!
check spawn & checks="$checks $!"
check interrupt & checks="$checks $!"
check dispatch "--toggle-collect=$(symbol uncounted_loop)" & checks="$checks $!"

status=0
for pid in $checks; do wait "$pid" || status=1; done
exit $status
