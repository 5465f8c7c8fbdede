#!/bin/sh
# Runs the checks of how times grow that are too slow for test/pace.sh. Run it from the project's
# top.
set -eu

folder=$(mktemp -d)
trap 'rm -rf "$folder"' EXIT

stet build checks/pace.stet -o "$folder/pace"
"$folder/pace" slow
