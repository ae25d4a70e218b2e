# onepass

onepass is for a correspondent who has one chance to send a photograph, over a link that loses
packets. It codes the picture in layers, from its rough form to its finest detail, and divides a fixed
allowance of packets between those layers and their repair data. The more packets arrive, the better
the picture, and it doesn't matter which ones they are.

## Sending a photograph
Run these commands at the top of a fresh checkout. They build the program, and send a small sample
picture in 20 packets of 200 bytes, over a link that's expected to lose 15% of them.

    $ stet build -o onepass
    $ ./onepass send samples/dusk.ppm --packets 20 --size 200 --loss 15 --out tmp/packets
    Photograph c6081969: 96 x 64, color, in 20 packets of 200 bytes
    Arrivals  Layer  Picture bytes  Repair bytes     Quality  This or better
         0-5                                      no picture
         6-8      1             88           336    23.21 dB          99.99%
           9      2            288           352    29.37 dB          99.84%
       10-11      3            340           340    33.29 dB          99.61%
          12      4            552           368    38.70 dB          98.06%
       13-20      5            624           336    42.41 dB          96.08%

`send` writes a file for each packet to a new or empty folder, for you to pass to the link. Its table
says what each number of arrivals would yield. The quality is the PSNR of the very picture that the
receiver will draw, or `exact`. About 20 dB shows the rough form, 30 is usable, and 40 is hard to tell
from the original. The last column is a forecast from your estimate of the loss.

Now lose eight of the packets, and build the picture from the rest, as the editor would.

    $ rm tmp/packets/*[0369].pkt
    $ ./onepass receive tmp/packets --out tmp/received.ppm
    Photograph c6081969: 96 x 64, color, in 20 packets of 200 bytes
    Arrivals  Layer  Picture bytes  Repair bytes     Quality  Arrived
         0-5                                      no picture
         6-8      1             88           336    23.21 dB
           9      2            288           352    29.37 dB
       10-11      3            340           340    33.29 dB
          12      4            552           368    38.70 dB       12
       13-20      5            624           336    42.41 dB
    Saved from 12 packets (0 damaged, 0 repeated or stray): 38.70 dB

`receive` takes packet files, or folders of them, under any names. `plan` is like `send`, but it has
no `--out` and only prints the table.

Your own photograph has to be a binary PPM or PGM file with 8 bits a sample, which most picture tools
can write, or `-` for standard input. `--size` is 1,200 bytes unless you give it. A `--loss` of 0 may
buy no repair data at all, so if in doubt, give at least 1.

### Adding words
`--caption`, `--credit`, `--place` and `--date` give the photograph's words. They come out of the
allowance, and arrive with the first layer. With `--words-in K`, any K packets give them, even if
that's too few for a picture.

    $ ./onepass send samples/dusk.ppm -n 20 -s 200 -l 15 --caption "Dusk" --words-in 2 -o tmp/worded
    Photograph c9c6dc3a: 96 x 64, color, in 20 packets of 200 bytes
    Caption: Dusk
    Arrivals  Layer  Picture bytes  Repair bytes     Quality  This or better
         0-1                                      no picture
         2-5                                      words only          99.99%
         6-7      1             62           252    21.69 dB          99.99%
         8-9      2            256           384    28.56 dB          99.94%
       10-11      3            440           440    33.78 dB          99.61%
       12-20      4            960           640    41.60 dB          98.06%
    $ ./onepass receive tmp/worded/00004.pkt tmp/worded/00017.pkt --out tmp/worded.ppm
    Photograph c9c6dc3a: words only, from 2 packets (the picture needs 6)
    Caption: Dusk
    onepass: the roughest picture needs 6 packets, and only 2 arrived

A saved picture has its words as comments, such as `# Caption: Dusk`, below its first line. `plan`
and `send` read those from a photograph's header, so it can be passed on with its credit.

### Seeing the picture before it goes
`plan` and `send` take `--preview FILE`, which saves the roughest picture that the editor could get,
byte for byte as `receive` would save it. With `--arrivals K`, it's the picture from K packets. It
changes neither the id, the table nor the packets, and one more line follows the table.

    $ ./onepass plan samples/dusk.ppm -n 20 -s 200 -l 15 --preview tmp/look.ppm | tail -1
    Preview from 6 packets: 23.21 dB

### Exit codes
| Exit code | Meaning |
|-|-|
| 0 | It succeeded, and for `receive` the picture is at `--out` |
| 1 | The packets give no picture |
| 2 | An option or an input is bad, or the words don't fit |
| 3 | The packets, the preview or the picture couldn't be written, or one of several photographs wasn't saved |
| 4 | Several photographs were all saved, each under its own name |
| 101 | Standard output couldn't be written, in a run that would have exited with 0 or 4. Or the program panicked, which is a bug |
| 102 | Memory ran out |

## What's proved
`stet prove` proves these rules for every run that doesn't panic. They rely on the jobs in the next
section, which are only tested.

- **The allowance is kept.** `send` never writes more packets than you allowed, and each has the size
  that you gave. If it succeeds, it has saved and synced them all. A refusal writes nothing.
- **Earlier layers are better protected.** Each needs fewer packets than the next. The search always
  ends on such a plan, and can't panic.
- **Only the count matters.** A photograph's count is how many of its packet numbers arrived intact
  and without a conflict. Order, repeats and packets with another id don't change it. A higher count
  never loses the picture, or chooses a layer that was measured to be worse.
- **The table goes by the layer that's drawn.** Each number of arrivals is in one row, whose quality
  comes from that layer's measured error.
- **The editor gets what was sent, if the repair code works.** Equal counts then give the same picture,
  a preview is the picture for its count, and enough packets give exactly the sender's words.
- **Photographs aren't mixed.** A picture and its words come only from packets with a right checksum
  whose headers agree. If several photographs have enough packets and there's no `--id`, then once
  `receive` has looked up `--out`, it tries to save each one that has an id of its own, whatever becomes
  of the others. It exits with 4 only if it saved them all, and with 0 only if it saved one at `--out`.
- **Words are whole and valid.** They're never shortened, and all that are printed or saved have
  passed the check that options do. An invalid comment that has no option gets a warning with the table.
- **It checks before it replaces a file.** Nothing is saved as a picture or a preview until the file
  there has been found not to be a packet. A preview's file has also been found not to be the
  photograph, or inside `--out`. `send` only tries it once every packet is written.
- **It keeps to the files that you name.** `plan` writes only at `--preview`. `send` also writes in
  `--out`, and makes that folder and any above it. `receive` writes only at `--out` and the pictures'
  names beside it. They look only at those places and at their inputs, except that `send` also looks
  up names and links to find where the preview would go.
- **Lost output isn't a success.** If standard output wasn't written, the exit code is neither 0 nor 4.
- **Parsing can't panic,** whether it's of a packet, the words, the list of layers or a picture file.

Different photographs are only likely to get different ids, and a forged packet is believed. So there
are a few cases in which [one more packet can hurt](#when-one-more-packet-can-hurt).

## What's only tested
`stet test --scripts` runs the tests, and tries the built program on up to 65,535 packets and 24
megapixels. slow/largest.py tries the largest picture, and separately the largest allowance.

- **The repair code gives back what was sent,** for the layers and for the words. That's tried on
  generated plans, on every subset of small sets, and at each size of its transform up to 65,536. It's
  proved only that it leaves alone the bytes that arrived and the rows that it wasn't asked for.
- **The picture coder is right, and a picture has the error that was measured.** The tests try every
  count for generated pictures, and the scripts measure the saved files themselves. Indexes and
  arithmetic here and in the repair code are checked as they run, so a slip in those is a panic.
- **The plan is good, and is found soon.** Its estimated error is no more than that of any equal
  protection, but it [isn't always the least](#limits).
- **The inputs are read rightly.** That covers the command line, picture files and their comments,
  finding and reading packet files, and the rules for a valid text or date. The checksum catches any
  one changed byte, and the id depends on the message, the words and how many packets they need.
- **The output is written rightly.** That covers picture files and their names, the decibels and the
  table's other columns, the wording and order of all that's printed, and passing on the exact exit
  code. It's also only tested that no comment's warning is repeated, that every conflict gets its
  warning, that words without a picture all get their reports, and that a save only fails for a reason.
- **Files are what they seem.** The proofs are about the names that are passed to Stet's file calls.
  Where links lead, and that a name can't lead out of its folder, are only tested. So is how a file is
  found to be a packet, the photograph or inside `--out`, and that a preview spares a photograph from a
  pipe with a name. That `send` only looks up the names on the way to `--out` and `--preview` isn't
  proved.
- **Each packet gets a file of its own, in a folder that was empty.**
- **Packets without words have the bytes that they had before there were words.**

## Limits
The format carries up to 65,535 packets of 32 to 65,535 bytes, of which 16 are overhead, or 20 with
words. A picture has up to 65,535 pixels a side and 268 million in all. The receiver accepts every
size that the sender does.

On four cores, a 24-megapixel color picture takes 0.8 s to send in 500 packets and 0.2 s to receive,
in under 600 MB. For 2,000 packets that's 1.7 s and 0.6 s. Planning an allowance that holds the whole
picture exactly takes 11 s and 2.3 GB. The largest picture and the largest allowance each take up to
20 s and 9 GB. **Together they may not fit in memory.** Planning them passed 17 GB after 83 s, and was
stopped by hand.

**Long words can leave only a flat gray picture,** as a 616-byte caption does in 8 packets of 100
bytes. That isn't refused, and only the table's 0 picture bytes give it away.

**The plan isn't always the best.** With four packets its expected error was within 1% of the least,
but with thousands and a heavy loss it can be several times as large. For a 150 x 103 picture in 3,000
packets at 90% loss, it was six times that of the plan for 95%.

**Packets have to come from a trusted link.** A checksum catches damage, but packets are neither
encrypted nor signed. A forged one of just 32 bytes can describe the largest picture, which costs about
5 GB of memory and an 805 MB file. Two dozen of the largest packets, forged to fill that picture with
detail, took 15 GB and 45 s. One packet of a small picture, whose header gives the largest allowance,
took 4.2 GB and 5 s. Photographs are drawn one at a time, so their memory doesn't add up, but each
takes its own file. If one uses up the memory or the disk, those with higher ids are lost too, until
`--id` picks them out. Words without a picture are read last, and the longest, from one packet of
65,535, take 0.5 s and 535 MB.

**A picture or a preview replaces a file without a warning.** Neither can tell that the file is another
original, or a better picture. Nor can `plan` tell that a folder is bound for the link, so keep its
preview out of any that is. `send` can only tell that of its own `--out`, and not where that's mounted
a second time.

### When one more packet can hurt
One more packet from the same `send` never makes the picture worse or loses the words, and nor does a
repeat, a packet with a wrong checksum or one with another id. These three can. Each takes a forger,
or an accident of about one in four billion with the 32-bit checksum or id.
- **A packet has a right checksum and a number that has already arrived, but another payload.** There's
  no telling which of the two is real, so that number no longer counts. The picture is the one for one
  arrival fewer, and if there were just enough for the first layer, there's none.
- **Such a packet has a number that hasn't arrived.** It's believed, and can spoil the picture or the
  words, or make them unreadable. The table's quality is then wrong too.
- **A packet gives a second photograph with the same id enough for a picture.** Neither is saved, and
  `--id` can't choose, so you have to separate the files.

## Edge cases
NOTES.md has the finer points.

**Several photographs.** Another photograph's packets are ignored unless they're enough for a picture
or words of their own. If two or more have enough for a picture, `receive` saves every one, and leaves
the file at `--out` alone. Each name has a hyphen and the id before the last dot of the file's own
name, so `desk.pgm` gives `desk-2c2c6f53.pgm`. If there's no dot, or only a leading one, they go at
the end. Each picture's report is followed by `Saved as NAME`, in ascending order of id. One that can't
be drawn or saved, or that shares its id with another that has enough packets, is reported on standard
error and doesn't stop the others. `--id` saves just one photograph, at `--out`.

**Conflicting packets.** Two intact packets with the same number and different contents are a sign of
tampering, so neither counts. Each such photograph that `--id` doesn't rule out gets one warning on
standard error, whether or not a picture is saved. Identical repeats get none.

**Valid words.** The date is a real one, as YYYY-MM-DD. Each of the others is 1 to 2,000 bytes of UTF-8
with no control characters. Words that don't fit beside even a flat gray picture are refused, with the
smallest `--words-in` that would fit if there is one. If the first layer needs fewer packets than
`--words-in`, so do the words. The same picture with other words is another photograph, with its own
id. A receiver from before there were words counts packets that have them as damaged.

**Words without a picture.** `receive` prints them after any pictures' reports, in ascending order of
id, unless `--id` rules them out. That changes neither what's saved nor the exit code.

**Comments.** An option overrides its comment, and the last valid one of repeats counts. An invalid one
is ignored, with a warning on standard error whenever there's a table. Each heading gets one at most,
in the order Caption, Credit, Place, Date, even if it has a valid comment too, and none if its option
was given.

**The photograph's header.** A comment may touch the header's 255, and the CR or LF that ends it then
ends the header. If the header's last byte is a line feed, one more after the last pixel is ignored.
Anything else there is refused.

**A preview that's refused.** Nothing is written if `--arrivals` is too few for a picture or more than
the packets, or if the file is the photograph, by any spelling or link. With `-` or a pipe, that's any
file that holds exactly the bytes that came in, even an earlier exact preview. Nor is anything written
if the file is `--out` or inside it, since the preview would go to the link with the packets.

**A preview that can't be saved.** `send` saves the preview last. If that fails, the packets stay, the
table is printed without its line, and the exit code is 3. That happens if the file is a packet, if its
folder is missing, or if it only turns out to be the photograph or inside `--out` once the folders are
made.

**Lost output.** If standard output can't be written, standard error says so, whatever the exit code,
and everything is still saved. A closed pipe, as with `| head`, ends the program quietly once it has
saved everything (141 in a shell).

## How it works
| Step | In src/ |
|-|-|
| The commands check their options, and read and write the files | main, command/, files/ |
| A wavelet transform splits the picture into bands | colors, lifting, wavelet |
| Their bits are coded most useful first, as a stream that can be cut at any byte | quadtrees, bit_planes, range_coder, stream |
| A search cuts the stream into layers, and says how many packets each needs, for a low expected error | loss, planner, plan |
| Any words take rows of their own in each packet, and the search is run for each useful number of those | words, plan, planner |
| Each layer's picture is drawn and measured, and the results go at the start of the first layer | sender, manifest, forecast |
| Each layer gets its own Reed-Solomon code, and a slice of every packet | field, erasure, payloads, packet |
| The receiver repairs what it can, and draws the layer that measured best | receiver |

src/counting.stet defines the count, and src/delivery.stet has the claims that span both ends. The
tests in src/end_to_end/ run the whole program on a simulated machine, with a file for each subject.
