#!/bin/sh
# Tries the built program, $PROGRAM, on real files. It runs in an empty folder.
set -eu

{ printf 'P5\n64 48\n255\n'; seq 1 2000 | head -c 3072; } > photo.pgm
"$PROGRAM" send photo.pgm --out packets --packets 20 --size 400 --loss 10 > sent
grep -q 'exact' sent
[ "$(ls packets | wc -l)" -eq 20 ]
[ "$(cat packets/* | wc -c)" -eq 8000 ]

# Lose a quarter of the packets, and cut another short.
rm packets/0000[0-4].pkt
printf 'P1' > packets/00009.pkt
"$PROGRAM" receive packets --out received.pgm > report
grep -qF 'Saved from 14 packets (1 damaged, 0 repeated or stray): exact' report
cmp photo.pgm received.pgm

# A file that can't be read is reported, a named pipe is passed over, and the picture still comes.
ln -s nowhere packets/broken.pkt
mkfifo packets/pipe
"$PROGRAM" receive packets --out again.pgm > report 2> warnings
grep -q 'counted as damaged.*broken.pkt' warnings
grep -qF 'Saved from 14 packets (2 damaged, 0 repeated or stray): exact' report
cmp photo.pgm again.pgm

# Not even the largest packet is replaced by the picture.
"$PROGRAM" send photo.pgm --out large --packets 2 --size 65535 --loss 10 > sent
cp large/00000.pkt kept
"$PROGRAM" receive --out large/* 2> warnings && exit 1
grep -qF -e '--out is one of the packets' warnings
cmp kept large/00000.pkt

# An argument that isn't UTF-8 is refused, but a character that looks like its escape is carried.
"$PROGRAM" send photo.pgm -o bad -n 4 -l 10 --place "$(printf 'S\343o')" 2> warnings || code=$?
[ "$code" -eq 2 ]
[ ! -e bad ]
grep -qF -e '--place' warnings
place=$(printf '\364\217\273\243')
"$PROGRAM" send photo.pgm -o placed -n 4 -l 10 --place "$place" > sent
"$PROGRAM" receive placed --out placed.pgm > report
[ "$(sed -n 2p report)" = "Place: $place" ]
[ "$(sed -n 2p placed.pgm)" = "# Place: $place" ]

# Without words, the table and the packets are those of the program from before there were words.
"$PROGRAM" send photo.pgm --out plain --packets 30 --size 101 --loss 20 > sent
[ "$(cat sent plain/* | cksum)" = '3669449978 3515' ]

# A preview never replaces the photograph, whatever it's called.
cp photo.pgm original
ln photo.pgm hard
ln -s photo.pgm soft
for file in hard soft "$PWD/photo.pgm" plain/../photo.pgm; do
  code=0
  "$PROGRAM" send photo.pgm -o refused -n 4 -l 10 --preview "$file" 2> warnings || code=$?
  [ "$code" -eq 2 ]
  [ ! -e refused ]
  grep -qF -e '--preview is the photograph' warnings
done

# Nor does it wait on a named pipe, or reach the photograph or a packet by way of a new folder.
for file in packets/pipe missing/../photo.pgm new/../photo.pgm new/../new/00000.pkt; do
  code=0
  "$PROGRAM" send photo.pgm -o new -n 30 -s 101 -l 20 --preview "$file" > table 2> warnings || code=$?
  [ "$code" -eq 3 ]
  grep -qF "the preview wasn't saved" warnings
  cmp sent table
  diff -r plain new
  rm -r new
done
cmp original photo.pgm

# Nor does it get into --out, by a link that leads nowhere yet or by a name that isn't UTF-8.
out=$(printf 'link\377')
ln -s "$PWD/$out/look" ahead
ln -s "$out" door
for file in "$out" "$out/." "$PWD/$out/look" ahead door/look; do
  code=0
  "$PROGRAM" send photo.pgm -o "$out" -n 4 -l 10 --preview "$file" 2> warnings || code=$?
  [ "$code" -eq 2 ]
  [ ! -e "$out" ]
  grep -qF -e '--preview has to be outside --out' warnings
done

# A device is outside it, and so is a file behind a link that the program may follow but not read.
for file in /dev/null /proc/self/cwd/look; do
  "$PROGRAM" send photo.pgm -o "$out" -n 4 -l 10 --preview "$file" > table
  rm -r "$out"
done

# A preview spares a photograph that's redirected or piped in, even if the pipe has a name.
for photo in - /dev/stdin; do
  "$PROGRAM" plan "$photo" -n 8 -s 60 -l 20 --preview photo.pgm < photo.pgm 2> warnings && exit 1
  grep -qF -e '--preview is the photograph' warnings
  cat photo.pgm | "$PROGRAM" plan "$photo" -n 8 -s 60 -l 20 --preview photo.pgm 2> warnings && exit 1
  grep -qF -e '--preview is the photograph' warnings
  cmp original photo.pgm

  # It doesn't wait on a named pipe to compare it.
  code=0
  cat photo.pgm | "$PROGRAM" plan "$photo" -n 8 -l 20 --preview packets/pipe > table 2>&1 || code=$?
  [ "$code" -eq 3 ]
done

# If the reports on several pictures can't be written, it says so, and the pictures are saved.
code=0
"$PROGRAM" receive plain placed -o desk.pgm > /dev/full 2> warnings || code=$?
[ "$code" -eq 101 ]
grep -qF 'standard output' warnings
[ "$(ls desk-*.pgm | wc -l)" -eq 2 ]
