#!/bin/sh
# Tries the built program, $PROGRAM, on real files. It runs in an empty folder.
set -eu

{ printf 'P5 64 48 255\n'; seq 1 2000 | head -c 3072; } > photo.pgm
"$PROGRAM" send photo.pgm --out packets --packets 20 --size 400 --loss 10 > sent
grep -q 'exact' sent
[ "$(ls packets | wc -l)" -eq 20 ]
[ "$(cat packets/* | wc -c)" -eq 8000 ]
