#!/bin/sh
# Tries a real disk's links, modes and owners, on a table that takes many pieces to copy.
set -eu
. "$(dirname "$0")/helpers.sh"
umask 022

ids() { echo id; seq "$1" "$2"; }

expect_ids() { ids "$2" "$3" > expected; "$PROGRAM" "$1" select t | cmp - expected; }

access() { ls -ln "$1"/table-* | awk '{ print $1, $3, $4 }'; }

quietly db create t id:int
ids 1 1000000 | quietly db insert t
chmod 640 db/*
if [ "$(id -u)" = 0 ]; then chown 7:8 db/*; fi
private=$(access db)

# The first insert copies the file, and the delete moves the table.
cp -al db snap
cksum snap/* > before
ids 1000001 1000001 | quietly db insert t
cksum snap/* | cmp - before
expect_ids db 1 1000001
[ "$(access db)" = "$private" ]
quietly snap delete t --where 'id > 10'
expect_ids snap 1 10
expect_ids db 1 1000001
[ "$(access snap)" = "$private" ]

# A pipe holds less than these rows, so the insert has begun by the time that the folders are moved.
cksum db/* > before
mv db backup
mv snap db
{ ids 11 100000; mv db old; mv backup db; } | quietly db insert t
cksum db/* | cmp - before
expect_ids old 1 100000
