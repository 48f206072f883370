#!/bin/sh
set -e
mkdir -p tmp
stet build bench/sizes.stet -o tmp/sizes
tmp/sizes
