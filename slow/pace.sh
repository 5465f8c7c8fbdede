#!/bin/sh
# Checks how the calls' times grow. It takes 60 to 90 s, so the gate doesn't run it. Run it from
# the project's top.
set -eu

folder=$(mktemp -d)
trap 'rm -rf "$folder"' EXIT

stet build bench/pace.stet -o "$folder/pace"
"$folder/pace"
