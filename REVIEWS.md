# Reviews

## 2027-01-09, at ef758d0
No bug was found.

### What was tried
- 19,000 generated sends and 48,000 receives, on flat, noisy, striped and one-pixel-wide pictures,
  with 1 to 300 packets, losses from 0 to 99.999% and odd words. At both ends of every row, a random
  choice of packets gave the table's quality, as measured by a separate script, and never a worse
  picture than the row before. Each row's preview was the file that `receive` saved.
- 1,500 plans of up to 3 megapixels, 65,535 packets and the longest words. The slowest took 4 s. In
  another 168, the last column agreed with a separate calculation.
- Pictures of 65,535 x 4,096 and 4,096 x 65,535, sent, previewed and received.
- `--preview` as the photograph or a packet by many spellings and links, and as a folder, a pipe, a
  broken link, and a name that's too long or isn't UTF-8. `--arrivals` at each edge. A preview whose
  write fails partway, a closed or full standard output, a killed `send`, four sends to one folder at
  once, and six previews under one name.
- Packets that were repeated, cut short, lengthened, oddly named, linked or piped. 28,000 forged ones
  with right checksums, ten at a time beside a real photograph, caused no panic and never cost it.
- Photographs that were cut short or doubled, samples that look like comments, and a saved picture
  sent on again.

### For the owner to decide
README.md or NOTES.md names each of these, so none counts as a bug. Each was seen, and could hurt a
user. The worst is first.
1. **A preview can destroy a photograph.** `plan - -n 8 -s 60 -l 20 --preview a.pgm < a.pgm` replaces
   the original with its roughest picture, and exits with 0. With `/dev/stdin` in place of `-`, it's
   refused. `plan a.pgm … --preview b.pgm` likewise replaces another original without a word, though
   the ticket only asks that an earlier preview be replaced.
2. **A preview inside `--out` can break the allowance.** `send a.pgm -n 8 -s 60 -l 20 -o out --preview
   out/look.pgm`, for a 64 x 48 picture, leaves 3,565 bytes in a folder whose allowance is 480, with
   no warning. `send` refuses a folder that isn't empty for just that reason.
3. **A credit can be dropped without warning.** If the photograph's header has `# Credit: José` in
   Latin-1, or a tab in such a line, `plan` leaves that line out and exits with 0.
4. **`--loss 0` can stake everything on every packet.** A 640 x 480 picture in 100 packets gets no
   picture from 99, and the table says 100.00%. With `--loss 1`, the best quality is only 0.4 dB lower,
   and 58 packets give a picture.
5. **The largest picture and the largest allowance together may not fit in memory.** `plan` on a grainy
   16,384 x 16,384 color picture with `-n 65535 -s 65535 -l 10` passed 17 GB after 83 s, and was stopped
   by hand. With the usual 1,200 bytes a packet, it took 36 s and 9.5 GB.
6. **At a heavy loss, the rough form may get less protection than it could.** A 150 x 103 picture with
   `-n 3000 -l 90` needs 8 packets for any picture, where `-l 95` gives 34.70 dB from one. Judged at
   90% loss, the first plan's expected error is 3.5 times the second's.
7. **A forged packet is believed.** One with a changed byte, a right checksum and a new number changed
   the saved picture, while the report still gave the sender's quality. One with a number that had
   arrived took away a picture that had just enough packets, with a warning.
