#!/bin/sh
# Tries the quick way to a level on every F32, which takes over two minutes of CPU time.
set -eu
stet run "$(dirname "$0")/../test/quick_levels.stet" -- --all
