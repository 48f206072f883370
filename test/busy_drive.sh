#!/bin/sh
# These digests came from the kernel as it was before it was tuned. They cover the order of the
# transfers and completions, each transfer's page and buffer, and the reports' counts.
set -e
mkdir -p tmp
stet build bench/busy_drive/main.stet -o tmp/busy_drive

check() {
  tmp/busy_drive "$1" "$2" | grep -x "digest: $3" ||
    { echo "$1 commands at a pace of $2 were scheduled differently"; exit 1; }
}

check 1 1 11357029715560243932
check 300 2 10487586118428060778
check 200000 4 3203598587475876420
check 200000 1000 7852947846945765641
check 5000000 1 15530328936414958341
