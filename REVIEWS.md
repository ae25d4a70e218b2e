# Reviews

## 2027-01-09, at ef758d0
No bug was found.

### What was tried
- 19,000 generated sends and 48,000 receives, on flat, noisy, striped and one-pixel-wide pictures,
  with 1 to 300 packets, losses from 0 to 99.999% and odd words. At both ends of every row, a random
  choice of packets gave the table's quality, as measured by a separate script, and never a worse
  picture than the row before. Each row's preview was the file that `receive` saved.
- 1,500 plans of up to 3 megapixels, 65,535 packets and the longest words. The slowest took 4 s. In
  another 168, the last column agreed with a separate calculation.
- Pictures of 65,535 x 4,096 and 4,096 x 65,535, sent, previewed and received.
- `--preview` as the photograph or a packet by many spellings and links, and as a folder, a pipe, a
  broken link, and a name that's too long or isn't UTF-8. `--arrivals` at each edge. A preview whose
  write fails partway, a closed or full standard output, a killed `send`, four sends to one folder at
  once, and six previews under one name.
- Packets that were repeated, cut short, lengthened, oddly named, linked or piped. 28,000 forged ones
  with right checksums, ten at a time beside a real photograph, caused no panic and never cost it.
- Photographs that were cut short or doubled, samples that look like comments, and a saved picture
  sent on again.

### For the owner to decide
README.md or NOTES.md names each of these, so none counts as a bug. Each was seen, and could hurt a
user. The worst is first.
1. **A preview can destroy a photograph.** `plan - -n 8 -s 60 -l 20 --preview a.pgm < a.pgm` replaces
   the original with its roughest picture, and exits with 0. With `/dev/stdin` in place of `-`, it's
   refused. `plan a.pgm … --preview b.pgm` likewise replaces another original without a word, though
   the ticket only asks that an earlier preview be replaced.
2. **A preview inside `--out` can break the allowance.** `send a.pgm -n 8 -s 60 -l 20 -o out --preview
   out/look.pgm`, for a 64 x 48 picture, leaves 3,565 bytes in a folder whose allowance is 480, with
   no warning. `send` refuses a folder that isn't empty for just that reason.
3. **A credit can be dropped without warning.** If the photograph's header has `# Credit: José` in
   Latin-1, or a tab in such a line, `plan` leaves that line out and exits with 0.
4. **`--loss 0` can stake everything on every packet.** A 640 x 480 picture in 100 packets gets no
   picture from 99, and the table says 100.00%. With `--loss 1`, the best quality is only 0.4 dB lower,
   and 58 packets give a picture.
5. **The largest picture and the largest allowance together may not fit in memory.** `plan` on a grainy
   16,384 x 16,384 color picture with `-n 65535 -s 65535 -l 10` passed 17 GB after 83 s, and was stopped
   by hand. With the usual 1,200 bytes a packet, it took 36 s and 9.5 GB.
6. **At a heavy loss, the rough form may get less protection than it could.** A 150 x 103 picture with
   `-n 3000 -l 90` needs 8 packets for any picture, where `-l 95` gives 34.70 dB from one. Judged at
   90% loss, the first plan's expected error is 3.5 times the second's.
7. **A forged packet is believed.** One with a changed byte, a right checksum and a new number changed
   the saved picture, while the report still gave the sender's quality. One with a number that had
   arrived took away a picture that had just enough packets, with a warning.

## 2027-01-09, at 07ecf94
No bug was found. This review looked where the one above didn't, and the code is the same.

### What was tried
- Photographs, packets, folders, `--out` and `--preview` that can't be read, written, listed or
  entered, with root's override of file modes turned off.
- 661 runs in which one file call failed, each in turn, across `send`, `plan` and `receive`. None
  replaced a packet or the photograph, or left part of a picture under its name.
- 500 generated sends and receives without words, against a build from before there were words
  (c2b1d5b). The packets, the output and the pictures were the same. 50 were run again on one core, or
  under valgrind's emulated processor, and gave the same bytes.
- Every allowed Unicode character in the words, through `send`, the reports on one photograph and on
  several, and the saved picture's comments. Odd dates, numbers, ids, paths and picture headers.
- 1,200 plans for text, night, fog, checkered and other pictures at losses from 1 to 50%, each judged
  by its measured errors against five plans for other losses or smaller packets. None was much worse in
  a way that would show. Another 400 with ample room all ended on `exact`.
- 24 megapixels of noise, white, checks and one dot, with the longest words and the largest packets.
  The slowest took 27 s and 3.3 GB. 65,535 packets named one by one took 0.6 s to receive.
- Receiving from a folder that `send` was still filling. Each picture was the preview for its count.

### For the owner to decide
Each was seen, and could hurt a user, but an owner could fairly accept it. The worst is first. The
seven above are still open.
1. **`receive` can replace a better picture, or an original.** After 8 packets had saved `desk.pgm` at
   38.82 dB, `receive` on just one of them replaced it at 26.12 dB. An editor who keeps each batch in
   its own folder could do that. An unrelated photograph at `--out` is replaced too, with no warning
   and exit code 0. NOTES.md allows both.
2. **One stray packet can cost the desk its picture.** With memory limited to 2 GB, 8 packets gave
   their picture. With a forged 32-byte packet beside them, for the largest picture and id 00000001,
   nothing was saved, and the exit code was 102. `--id` got it back, but the error names no id. A forged
   packet with the photograph's own id also stops it, and then `--id` doesn't help. README.md names
   both. A stray needn't be of a large picture: one packet of a 64 x 48 one, whose header gives the
   largest allowance, took 4.2 GB and 5 s.
3. **Reports can be lost without warning.** `receive a b -o desk.pgm > /dev/full` saves both pictures
   and exits with 4, but nothing says that the reports and their `Saved as` lines weren't written.
   Words without a picture are lost in the same way, with exit code 1. A run that would have exited
   with 0 does say so, and exits with 101. README.md lists neither 101 nor 102.
4. **Long words can take the whole picture.** A 640 x 480 picture with `-n 8 -s 100 -l 15` and a
   616-byte caption is flat gray from all 8 packets. The table calls it 15.02 dB, and only its 0
   picture bytes give that away. With `-n 20 -l 15`, a 1,150-byte caption and `--words-in 1` cut the
   best quality from 38.26 to 21.79 dB. README.md only refuses words that don't fit beside flat gray.
5. **A comment that touches the 255 is refused.** A header that ends in `255# Credit: A` and a line
   break is called damaged, though a comment may touch the width or the height.

NOTES.md says that the counts in a picture's report have commas, but only the first does, as in `Saved
from 65,535 packets (0 damaged, 131070 repeated or stray)`. Its rule 13 keeps that line as it is, so
it's the note that's inexact.
