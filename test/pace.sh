#!/bin/sh
# Checks how the calls' times grow, on a plain build. slow/pace.sh has the five slowest checks.
set -eu

folder=$(mktemp -d)
trap 'rm -rf "$folder"' EXIT

stet build checks/pace.stet -o "$folder/pace"
"$folder/pace" quick
