#!/bin/sh
# Tries the built program, $PROGRAM, on real files, links and pipes. It runs in an empty folder.
set -eu

# Runs one of the functions below in a folder of its own, which starts with just photo.pgm and a
# copy of it, original.pgm.
check() {
  echo "$1"
  mkdir "$1"
  (
    cd "$1"
    { printf 'P5\n64 48\n255\n'; seq 1 2000 | head -c 3072; } > photo.pgm
    cp photo.pgm original.pgm
    "$1"
  )
}

# Takes an exit code and the program's arguments. It leaves what's printed in stdout and stderr.
exits_with() {
  expected=$1
  shift
  code=0
  "$PROGRAM" "$@" > stdout 2> stderr || code=$?
  if [ "$code" -ne "$expected" ]; then
    echo "onepass $* exited with $code, and not $expected" >&2
    cat stderr >&2
    exit 1
  fi
}

# Takes a file, and a text that has to be in it.
has() {
  if ! grep -qF -e "$2" "$1"; then
    echo "$1 doesn't have '$2'" >&2
    exit 1
  fi
}

# Sends 20 packets to packets/, loses a quarter of them, and cuts another short.
send_over_a_bad_link() {
  exits_with 0 send photo.pgm --out packets --packets 20 --size 400 --loss 10
  has stdout exact
  [ "$(ls packets | wc -l)" -eq 20 ]
  [ "$(cat packets/* | wc -c)" -eq 8000 ]

  rm packets/0000[0-4].pkt
  printf 'P1' > packets/00009.pkt
}

# Sending and receiving

the_picture_survives_a_bad_link() {
  send_over_a_bad_link
  exits_with 0 receive packets --out received.pgm
  has stdout 'Saved from 14 packets (1 damaged, 0 repeated or stray): exact'
  cmp photo.pgm received.pgm
}
check the_picture_survives_a_bad_link

a_broken_link_is_reported_and_a_named_pipe_is_passed_over() {
  send_over_a_bad_link
  ln -s nowhere packets/broken.pkt
  mkfifo packets/pipe
  exits_with 0 receive packets --out received.pgm
  has stderr 'counted as damaged: "packets/broken.pkt"'
  has stdout 'Saved from 14 packets (2 damaged, 0 repeated or stray): exact'
  cmp photo.pgm received.pgm
}
check a_broken_link_is_reported_and_a_named_pipe_is_passed_over

the_picture_never_replaces_the_largest_packet() {
  exits_with 0 send photo.pgm --out packets --packets 2 --size 65535 --loss 10
  cp packets/00000.pkt kept
  exits_with 2 receive --out packets/*
  has stderr '--out is one of the packets'
  cmp kept packets/00000.pkt
}
check the_picture_never_replaces_the_largest_packet

# The checksum is from the program as it was before there were words.
without_words_the_table_and_the_packets_keep_their_bytes() {
  exits_with 0 send photo.pgm --out packets --packets 30 --size 101 --loss 20
  [ "$(cat stdout packets/* | cksum)" = '3669449978 3515' ]
}
check without_words_the_table_and_the_packets_keep_their_bytes

# Words

a_text_that_is_not_utf8_is_refused() {
  exits_with 2 send photo.pgm -o packets -n 4 -l 10 --place "$(printf 'S\343o')"
  has stderr --place
  [ ! -e packets ]
}
check a_text_that_is_not_utf8_is_refused

a_character_that_looks_like_an_escaped_byte_is_carried() {
  place=$(printf '\364\217\273\243')
  exits_with 0 send photo.pgm -o packets -n 4 -l 10 --place "$place"
  exits_with 0 receive packets --out received.pgm
  [ "$(sed -n 2p stdout)" = "Place: $place" ]
  [ "$(sed -n 2p received.pgm)" = "# Place: $place" ]
}
check a_character_that_looks_like_an_escaped_byte_is_carried

# Previews

a_preview_spares_the_photograph_by_any_name() {
  ln photo.pgm hard
  ln -s photo.pgm soft
  mkdir folder
  for file in hard soft "$PWD/photo.pgm" folder/../photo.pgm; do
    exits_with 2 send photo.pgm -o packets -n 4 -l 10 --preview "$file"
    has stderr '--preview is the photograph'
    [ ! -e packets ]
  done
  cmp original.pgm photo.pgm
}
check a_preview_spares_the_photograph_by_any_name

a_preview_spares_a_photograph_that_is_redirected_or_piped_in() {
  mkfifo pipe
  for photo in - /dev/stdin; do
    exits_with 2 plan "$photo" -n 8 -s 60 -l 20 --preview photo.pgm < photo.pgm
    has stderr '--preview is the photograph'
    cat photo.pgm | exits_with 2 plan "$photo" -n 8 -s 60 -l 20 --preview photo.pgm
    has stderr '--preview is the photograph'
    cmp original.pgm photo.pgm

    # It doesn't wait on a named pipe to compare it.
    cat photo.pgm | exits_with 3 plan "$photo" -n 8 -l 20 --preview pipe
  done
}
check a_preview_spares_a_photograph_that_is_redirected_or_piped_in

# It mustn't wait on a named pipe, or reach the photograph or a packet by way of a new folder.
a_preview_that_is_not_saved_costs_neither_the_table_nor_the_packets() {
  exits_with 0 send photo.pgm -o expected -n 30 -s 101 -l 20
  mv stdout expected_table
  mkfifo pipe
  for file in pipe missing/../photo.pgm new/../photo.pgm new/../new/00000.pkt; do
    exits_with 3 send photo.pgm -o new -n 30 -s 101 -l 20 --preview "$file"
    has stderr "the preview wasn't saved"
    cmp expected_table stdout
    diff -r expected new
    rm -r new
  done
  cmp original.pgm photo.pgm
}
check a_preview_that_is_not_saved_costs_neither_the_table_nor_the_packets

not_utf8=$(printf 'link\377')

a_preview_stays_out_of_a_folder_that_is_not_made_yet() {
  ln -s "$PWD/$not_utf8/look" ahead
  ln -s "$not_utf8" door
  for file in "$not_utf8" "$not_utf8/." "$PWD/$not_utf8/look" ahead door/look; do
    exits_with 2 send photo.pgm -o "$not_utf8" -n 4 -l 10 --preview "$file"
    has stderr '--preview has to be outside --out'
    [ ! -e "$not_utf8" ]
  done
}
check a_preview_stays_out_of_a_folder_that_is_not_made_yet

# The program may follow /proc/self/cwd, but not read it.
a_preview_may_go_to_a_device_or_past_an_unreadable_link() {
  for file in /dev/null /proc/self/cwd/look; do
    exits_with 0 send photo.pgm -o "$not_utf8" -n 4 -l 10 --preview "$file"
    rm -r "$not_utf8"
  done
}
check a_preview_may_go_to_a_device_or_past_an_unreadable_link
