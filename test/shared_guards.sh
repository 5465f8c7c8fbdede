#!/bin/sh
# Checks the tables of 10,000 drawn firewalls. A development build would take over a minute.
set -eu

folder=$(mktemp -d)
trap 'rm -rf "$folder"' EXIT

stet build checks/shared_guards.stet -o "$folder/shared_guards"
"$folder/shared_guards"
