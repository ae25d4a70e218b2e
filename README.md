# onepass

Sends a photograph over a link that loses packets and gives no second chance. It codes the picture
in layers, from its rough form to its finest detail, and divides a fixed allowance of packets between
those layers and their repair data. The more packets arrive, the better the picture, and it doesn't
matter which ones they are. A caption, a credit, a place and a date can go with it.

## Running it
Build it with `stet build -o onepass`. A photograph is a binary PPM or PGM file with 8 bits a sample,
which most picture tools can write, or `-` for standard input. A comment may touch the header's 255,
and the CR or LF that ends it then ends the header. If the header's last byte is a line feed, one more
after the last pixel is ignored. Anything else there is refused.

    ./onepass plan photo.ppm --packets 40 --size 200 --loss 15
    ./onepass send photo.ppm --packets 40 --size 200 --loss 15 --out packets
    rm packets/*[0369].pkt    # the link loses 16 of the 40
    ./onepass receive packets --out received.ppm

`send` writes a file for each packet, for you to pass to the link, and prints this table. `plan` only
prints it. `--loss` is your estimate in percent, and `--size` is 1,200 bytes unless you give it.

    Photograph 49078ff2: 150 x 103, color, in 40 packets of 200 bytes
    Arrivals  Layer  Picture bytes  Repair bytes     Quality  This or better
        0-13                                      no picture
       14-17      1             84           260    16.24 dB          99.99%
       18-21      2            468           572    21.89 dB          99.94%
       22-25      3          1,188           972    28.23 dB          99.51%
       26-27      4          1,768           952    33.82 dB          97.05%
       28-40      5            728           312    35.53 dB          93.63%

Quality is the PSNR of the very picture that the receiver will draw, or `exact`. About 20 dB shows the
rough form, 30 is usable, and 40 is hard to tell from the original. The last column is a forecast
from your estimate. An estimate of 0 may buy no repair data at all, so if in doubt, give at least 1.

`receive` takes packet files, or folders of them, under any names. It saves the picture, and shows
the editor the same layers and qualities, with a mark on the row that was reached.

If two or more photographs have enough packets, it doesn't guess which is wanted. It saves every one,
and leaves the file at `--out` alone. Each name has a hyphen and the id before the last dot of the
file's own name, so `desk.pgm` gives `desk-2c2c6f53.pgm`. If there's no dot, or only a leading one,
they go at the end. Each picture's report is followed by `Saved as NAME`, in ascending order of id.
One that can't be drawn or saved, or that shares its id with another that has enough packets, is
reported on standard error and doesn't stop the others. `--id` saves just one photograph, at `--out`.

Two intact packets with the same number and different contents are a sign of tampering. Neither
counts, and this goes to standard error, once for each such photograph that `--id` doesn't rule out,
whether or not a picture is saved. Identical repeats give no warning.

    onepass: photograph 2c2c6f53 has conflicting packets, which weren't used

### Words
`plan` and `send` take `--caption`, `--credit`, `--place` and `--date`, which together are the words.
The date is a real one, as YYYY-MM-DD. Each of the others is 1 to 2,000 bytes of UTF-8 with no control
characters. They come out of the allowance, and arrive with the first layer. With `--words-in K`, any
K packets give them, and so does the first layer if it needs fewer. Words that don't fit beside even
a flat gray picture are refused, with the smallest `--words-in` that would fit if there is one.
Long words that do fit can leave only that flat gray picture, as a 616-byte caption does in 8 packets
of 100 bytes. Only the table's 0 picture bytes give that away.

    ./onepass plan noise.pgm -n 40 -s 200 -l 0 --caption "Dam breached" --words-in 2

    Photograph 523f8594: 100 x 100, gray, in 40 packets of 200 bytes
    Caption: Dam breached
    Arrivals  Layer  Picture bytes  Repair bytes     Quality  This or better
         0-1                                      no picture
        2-39                                      words only         100.00%
          40      1          6,784             0    40.06 dB         100.00%

A saved picture has the same lines as comments, such as `# Caption: Dam breached`, below its first
line. `plan` and `send` read them from a photograph's header, so it can be passed on with its credit.
An option overrides its comment, and the last valid one of repeats counts. An invalid one is ignored,
with a warning on standard error whenever there's a table. Each heading gets one at most, in the order
Caption, Credit, Place, Date, even if it has a valid comment too, and none if its option was given.

    onepass: an invalid Credit comment was ignored; give --credit

If a photograph has enough packets for its words but not for a picture, `receive` prints them after
any pictures' reports, in ascending order of id, unless `--id` rules it out. That changes neither
what's saved nor the exit code.

    Photograph 523f8594: words only, from 2 packets (the picture needs 40)
    Caption: Dam breached

The same picture with other words is another photograph, with its own id. A receiver from before
there were words counts packets that have them as damaged, so it never saves a picture without them.

### Previews
`plan` and `send` take `--preview FILE`, which saves the roughest picture that the desk could get, byte
for byte as `receive` would save it. With `--arrivals K`, it's the picture from K packets. It replaces
an earlier preview, and changes neither the id, the table nor the packets. A line follows the table.

    ./onepass plan photo.ppm -n 40 -s 200 -l 15 --preview look.ppm --arrivals 24

    Preview from 24 packets: 28.23 dB

Nothing is written if K is too few for a picture or more than the packets, or if FILE is the
photograph. With `-` or a pipe, that's any file that holds exactly the bytes that came in, even an
earlier exact preview. Nor is anything written if FILE is `--out` or inside it, by any spelling or
link, since the preview would go to the link with the packets.

`send` saves the preview last. If that fails, the packets stay, the table is printed without the line,
and the exit code is 3. That happens if FILE is a packet, if its folder is missing, or if it only turns
out to be the photograph or inside `--out` once the folders are made.

`plan` can't tell that a folder is bound for the link, so keep its FILE out of any that is. Nor can
`send` tell that of any folder but its own `--out`, or of that one where it's mounted a second time.
Neither a preview nor `receive` can tell that the file it replaces is another original, or a better
picture, so it's replaced without a warning.

### Exit codes and limits
| Exit code | Meaning |
|-|-|
| 0 | It succeeded, and for `receive` the picture is at `--out` |
| 1 | The packets give no picture |
| 2 | An option or an input is bad, or the words don't fit |
| 3 | The packets, the preview or the picture couldn't be written, or one of several photographs wasn't saved |
| 4 | Several photographs were all saved, each under its own name |
| 101 | Standard output couldn't be written, in a run that would have exited with 0 or 4. Or the program panicked, which is a bug |
| 102 | Memory ran out |

If standard output can't be written, standard error says so, whatever the exit code, and everything is
still saved. A closed pipe, as with `| head`, ends the program quietly once it's saved (141 in a shell).

The format carries up to 65,535 packets of 32 to 65,535 bytes, of which 16 are overhead, or 20 with
words. A picture has up to 65,535 pixels a side and 268 million in all. The receiver accepts every
size that the sender does.

**Packets have to come from a trusted link.** A checksum catches damage, but packets are neither
encrypted nor signed, so a forged one is believed. One of just 32 bytes can describe the largest
picture, which costs about 5 GB of memory and an 805 MB file. Two dozen of the largest packets, forged
to fill that picture with detail, took 15 GB and 45 s. One packet of a small picture, whose header gives
the largest allowance, took 4.2 GB and 5 s. Photographs are drawn one at a time, so their
memory doesn't add up, but each takes its own file. If one uses up the memory or the disk, those with
higher ids are lost too, until `--id` picks them out. Words without a picture are read last, and the
longest, from one packet of 65,535, take 0.5 s and 535 MB.

On four cores, a 24-megapixel color picture takes 0.8 s to send in 500 packets and 0.2 s to receive,
in under 600 MB. For 2,000 packets that's 1.7 s and 0.6 s. Planning an allowance that holds the whole
picture exactly takes 11 s and 2.3 GB.

## When one more packet can hurt
One more packet from the same `send` never makes the picture worse or loses the words, and nor does a
repeat, a packet with a wrong checksum or one with another id. The rule stops at these:
- **A packet with a right checksum, a number that has already arrived, and another payload.** There's no
  telling which of the two is real, so that number no longer counts. The picture is the one for one
  arrival fewer, and if there were just enough for the first layer, there's none.
- **The same, with a number that hasn't arrived.** It's believed, and can spoil the picture or the
  words, or make them unreadable. The table's quality is then wrong too.
- **The packet that gives a second photograph with the same id enough for a picture.** Neither is saved,
  and `--id` can't choose, so you have to separate the files.

Each takes a forger or an accident of about one in four billion: damage that keeps the checksum right,
or two photographs whose 32-bit ids are equal.

## How it works
| Step | In src/ |
|-|-|
| A wavelet transform splits the picture into bands | colors, lifting, wavelet |
| Their bits are coded most useful first, as a stream that can be cut at any byte | quadtrees, bit_planes, range_coder, stream |
| A search cuts the stream into layers, and says how many packets each needs, for a low expected error | loss, planner, plan |
| Any words take rows of their own in each packet, and the search is run for each useful number of those | words, plan, planner |
| Each layer's picture is drawn and measured, and the results go at the start of the first layer | sender, manifest, forecast |
| Each layer gets its own Reed-Solomon code, and a slice of every packet | field, erasure, payloads, packet |
| The receiver repairs what it can, and draws the layer that measured best | receiver |

## What's proved
The rules below share these limits.
- The picture coder and the repair code have no proof that they're right. Nor does the measuring of
  each layer's error, or the reading and writing of picture files. All of those are only tested.
- So are reading the command line, printing, and passing each command's result on as its exit code.
  The proofs are about what goes into a table or a report, and not about how it's worded.
- Except where a rule says that something can't panic, it's about runs that don't.

**Sending**
- **The allowance.** `send` never writes more packets than you allowed, and each has the size that you
  gave, with words or without. If it succeeds, it has saved and synced every one. They're all intact,
  and each has its own number. That each goes to a file of its own, in a folder that was empty, is
  only tested.
- **The plan.** Each layer needs fewer packets than the next, and the layers fit in a packet beside
  any words. The search always ends on such a plan, and can't panic. How soon it ends, and how good
  the plan is, are only tested.
- **The words.** They're the options' bytes, or else what was read from the comments, and are never
  shortened. They need as many packets as `--words-in` or the first layer, whichever is fewer. They're
  only refused for room if no number up to `--words-in` fits, and a refusal writes nothing. Which
  option is which, and reading the comments, are only tested.
- **Invalid comments.** A comment's text is either taken or noted as invalid. Before any table, there's
  a warning for each heading that was noted and has no option, and for no other. Finding the comments
  in the header is only tested, as is that the warnings come once each, in order.
- **The table.** Its ranges cover every number of arrivals once. For each number in a row, the quality
  comes from the measured error of the layer that the receiver draws, and is `exact` only if that's 0.
  Below the first layer, it's `words only` for just the numbers that give the words. The decibels and
  the other columns are only tested.
- **Saving a preview.** The packets and the table are made from the photograph and the other options
  alone. `send` only tries the preview once it has written every packet. The table follows even if
  that fails, and the preview's line only if it was saved.
- **What a preview spares.** Neither command saves it without first finding that FILE is neither a
  packet nor the photograph that you named. `send` has also found, since making its folders, that FILE
  is outside `--out`. How they find those is only tested. With `-`, FILE has been seen not to hold the
  bytes that came in. The same for a pipe with a name is only tested.

**Receiving**
- **Packets.** One reads back as it was written, and no other bytes are accepted as one. Parsing a
  packet, the words, the list of layers or a picture file can't panic.
- **The count.** Every packet that's read and has a right header and checksum is taken in, and no
  other. A photograph's count is how many of its packet numbers arrived without a conflict. Order,
  repeats and other photographs' packets don't change it, and only a conflict lowers it. Finding and
  reading the files is only tested.
- **More packets.** A higher count never loses the picture, or chooses a layer that was measured to be
  worse. "When one more packet can hurt" has the exceptions.
- **No mixing.** A picture and its words come only from packets whose headers agree on the id and all
  else but the packet's number. That different photographs get different ids is only likely.
- **One photograph.** It's chosen for `--out` exactly when it's the only one, of those that `--id`
  allows, that has enough packets. If `receive` exits with 0, it has saved that picture there.
- **Several photographs.** Without `--id`, once `--out` has been looked up, `receive` tries to save each
  one that has enough packets and an id of its own, whatever becomes of the others. It never saves
  one whose id is shared. It exits with 3 or 4, and with 4 only if it saved them all. That a try only
  fails for a good reason is only tested, as are the spelling of the names and the order of the reports.
- **Saving a picture.** It's only ever saved at `--out`, or under the name that's made from `--out` and
  its own id, and never without first finding that no packet is there. How that's found is only tested.
- **Valid words.** All words that are printed or saved have passed the check that options do. That
  check's rules are only tested.
- **Words alone.** `receive` lists exactly the photographs that `--id` allows with enough packets for
  words but not for a picture, in order of id. Their reports come after every save, however the
  pictures end, and each has its own photograph's count and words. That every one on the list gets a
  report is only tested.
- **Conflicts.** `receive` lists each photograph that has conflicting packets and that `--id` allows,
  once, and no other. That every one on the list gets a warning is only tested.

**From end to end, if the repair code gives back the bytes that were sent**
- **The picture.** The receiver gets the sender's own list of layers, and draws from exactly the
  sender's bytes, up to the end of the layer for that count. So equal counts give the same picture.
- **The words.** Once as many packets as they need have arrived, the receiver gets exactly the
  sender's words.
- **The preview.** It has the picture and the words that the receiver gets from that many packets,
  whichever they are, and its line is for that count. One function saves both files.

**Lost output.** However a command ends, it's followed by a check that its output was written. If it
wasn't, the exit code is neither 0 nor 4. The message and the exact code are only tested.

**The files that each command touches**
- `plan` looks only at the photograph and `--preview`, and writes only at `--preview`.
- `send` also lists its `--out` and writes there, and makes that folder and any above it. To see
  whether the preview is inside, it looks up names and reads links. That those are just the ones on
  the way to `--out` and `--preview` isn't proved.
- `receive` looks only at the places that it's given, the names directly inside them, `--out` and the
  pictures' names, which are in the same folder as `--out`. It writes only at those last two.

Those three are about the names that are passed to Stet's file calls. That a name inside a folder
can't lead out of it, and where links lead, are only tested. The limits in package.stet can't say
this, so it's `stet prove` that keeps it true.

src/counting.stet defines the count, and src/delivery.stet has the claims that span both ends.

## What's checked on every run
Indexes and arithmetic in the picture coder, the repair code and the code around them are checked as
they run, so a slip there is a panic and not a stray read or write.

## What's only tested
- The repair code gives back what was sent. That's tried on generated plans, on every subset of small
  sets, at each size of its transform up to 65,536, and against Lagrange's formula. It's proved only
  that it leaves alone the bytes that arrived and the rows that it wasn't asked for. The same goes
  for the words' rows, which are tried on generated sizes and subsets.
- Without words, the packets, tables and saved pictures are what they were before there were words.
- The picture that's drawn has exactly the error that the sender measured. That's tried at every count
  for generated pictures and allowances, and at every byte of one stream.
- The scripts in test/ run the built program with up to 65,535 packets and 24 megapixels. They measure
  the saved pictures themselves, and expect the exact error in the packets and the quality in the
  table. They try both ends of the first, middle and last rows, and of every row for two pictures.
  test/words.py does the same with words, up to the longest, and tries one packet short of their row.
- A preview's file is the one that `receive` saves, and the table and the packets are those of a run
  without it. That's tried at every count of small allowances, and by test/preview.py at both ends of
  large ones.
- A preview stays out of `--out` for generated paths of dots, folders and links, judged by where a
  simulated disk puts the file.
- Generated headers, with blanks and comments in every gap, give the right samples and words.
- test/output.py runs each command to each of its exit codes with an output that can't be written.
- Each of several photographs gives the picture that it would alone, and the report that `--id` prints.
  That's tried on generated mixes of sound, undrawable and contradicted ones.
  A script tries one photograph among the stray packets of 200 others.
- The checksum catches any one changed byte, and the id depends on every byte of the message, on the
  words and on how many packets they need.
- The wavelet filter and the odds agree with plain versions.
- The plan's expected error, as estimated from the wavelet coefficients, is no more than that of any
  equal protection. It isn't always the least possible. With four packets it was within 1% of that,
  but with thousands and a heavy loss it can be several times as large. For a 150 x 103 picture in
  3,000 packets at 90% loss, it was six times that of the plan for 95%.

slow/largest.py runs the largest picture, and separately the largest allowance, with the longest words
and without, and with previews. Each takes up to 20 s and 9 GB. The two together may not fit in memory.
Planning them passed 17 GB after 83 s, and was stopped by hand.
