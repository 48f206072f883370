#!/bin/sh
set -e
mkdir -p tmp
stet build bench/dispatch.stet -o tmp/dispatch
tmp/dispatch
