#!/bin/sh
# Checks some large firewalls on a plain build, each in a process of its own.
set -eu

folder=$(mktemp -d)
trap 'rm -rf "$folder"' EXIT

stet build checks/large_firewalls.stet -o "$folder/check"
"$folder/check" address_group
"$folder/check" large_rules
"$folder/check" common_port
for seed in $(seq 0 8); do
  "$folder/check" "$seed"
done
