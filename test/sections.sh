#!/bin/sh
# Checks the orders of 600 drawn firewalls, on a plain build.
set -eu

folder=$(mktemp -d)
trap 'rm -rf "$folder"' EXIT

stet build checks/sections.stet -o "$folder/sections"
"$folder/sections"
