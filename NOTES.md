# Notes

## Open questions
None.

## Rules that must always hold
1. My picture depends only on how many distinct intact packets arrived, and not on which ones, their order, repeats or damaged ones.
2. One more packet never makes my picture worse, unless `send` didn't write it and its checksum is right, or it's from another photograph with the same id. README.md has the details.
3. An earlier layer never needs more packets than a later one.
4. I never send more packets than my allowance, and each has exactly the size that I asked for, with words or without.
5. The table tells the truth: each number of arrivals gives exactly the quality that it shows.
6. A damaged packet, or one from another photograph, never gets into my picture. This and rules 1 and 5 rest on a 32-bit checksum and id, which don't stop a forger.
7. Another photograph's packets, however many, never change my picture or stop it from being saved, unless the two share an id. The machine has to have the memory and the disk for each picture, and README.md says what one can cost.
8. Each saved picture comes from its own photograph's packets alone, and has the quality that its report gives.
9. No packet is ever overwritten, not even by a preview.
10. A picture is never saved without its own words, whole and exact, or with another photograph's. This rests on the checksum and the id, as rule 6 does.
11. Whether the words arrive depends only on how many distinct intact packets do, just as the table says, and one more never loses them. The exceptions are those of rule 2.
12. Words that `send` would have refused are never printed or saved.
13. Without words, the packets, the standard output and the saved pictures are byte for byte what they were before there were words, and such packets are still received.
14. `send` writes only inside its `--out` and at `--preview`, and `plan` only at `--preview`. Nothing is read but the places that the command line names, and the pictures' names beside `--out`.
15. A preview is exactly the file that `receive` saves from that many packets.
16. Asking for a preview never changes the id, the table or the packets' bytes.
17. A preview never replaces the photograph that it's made from, named or given through `-`. `send` saves it only once all the packets are written, and they stay if it can't be saved.
18. `send` never leaves anything but its packets in `--out`, apart from a temporary file after a failure or a kill.
19. Words in a rightly headed comment are never dropped as invalid without a warning, unless an option replaces them.

## Other rules
- "Worse" means a larger sum of squared differences from the photograph's samples, which the table shows as PSNR.
- The loss estimate is taken as the mean of an uncertain rate, as reliable as a count over 20 packets. An estimate of 0 is taken at its word.
- `send` refuses a folder that isn't empty, since old packets would go out with the new. If it fails or is killed partway, the packets that it wrote stay, perhaps with a hidden temporary file, and the folder has to be emptied before another try.
- The whole allowance is always used. Room that the picture doesn't need goes to repair data, and what's left after that is zeros, which the table counts as picture bytes.
- There are at most 24 layers. One that's measured to be no better than an earlier one keeps the earlier picture, and its row repeats the quality.
- The first layer starts with 6 bytes, and 10 for each layer, that describe the picture. An allowance with no room for more gives a flat gray picture.
- With too few packets for the first layer, nothing is saved and there's no table, since the table travels in that layer. The error is the same whether or not the words arrived.
- Words take 8 bytes more than their texts, and add 4 to each packet's header. Neither they nor their repair data are in the table's byte columns.
- The words never need more packets than the first layer, so long ones can make that layer need more than it would without them.
- The argument after `--caption`, `--credit` or `--place` is its text, even if it begins with a dash. There's no year 0000.
- A comment only gives words if it's spelled as in a saved picture: `#`, a space, the heading with its capital, a colon and a space. Its text is all the rest of the line, up to a CR or LF, with any blanks. An empty text is invalid, and so gets a warning. Any other spelling, such as a tab straight after the colon, gets none.
- A report's counts of packets have commas from 1,000 up, apart from those that are damaged, or repeated or stray.
- Words from comments count as words for `--words-in`, and are refused if they don't fit. An option can replace one, but can't leave it out.
- Words that can't fit with any `--words-in` are refused by the names of their options, even if they came from comments.
- Words that arrive without a picture are printed even if another photograph's picture fails. If `send` would have refused them, standard error says that the photograph's packets don't describe a picture, and the exit code is unchanged.
- `send` makes any missing folders above `--out`, and puts nothing else in them.
- A preview replaces any file at `--preview`, unless that's the photograph or an intact packet, or can't be read to find out. A packet there makes it a preview that can't be saved, with exit code 3.
- `--preview` is the photograph if it's the same file by any spelling or link, or if it holds exactly the bytes that came through `-` or through a pipe with a name, such as `/dev/stdin`. If that can't be found out at first, or only becomes so once `send` has made its folders, the packets are written and the preview isn't, with exit code 3.
- `--preview` is inside `--out` if that's where the file would be saved, even by a link that leads nowhere yet. A path that climbs out of a folder that isn't there yet, as `d/../d/look.pgm` does, or that can't be looked up at first, is only judged once the packets are written.
- A link at `--preview` is followed. A preview is saved whole or not at all, as a picture is, through a hidden temporary file in its folder, which a kill may leave behind.
- Sending the same photograph with the same words and options gives the same packets, so two such passes can be received together. A `--words-in` that changes the packets changes the id too.
- Another photograph's packets are ignored unless they're enough for a picture or words of their own. Those that only give words still count as "repeated or stray" in a picture's report. Two photographs that share an id are each reported as not saved, and with `--id` the exit code is 1.
- With several photographs, the reports are printed once all the pictures are saved, so that a closed pipe can't cost one.
- A run that has nothing to print loses nothing, so it doesn't say that standard output can't be written.
- A link at one of several pictures' names is followed, as one at `--out` is. But that picture isn't saved if it would replace the file at `--out`, or a picture that this run has saved.
- If `--out` ends in a slash, the file's own name is empty, so several pictures are saved as `FOLDER/-ID`.
- Conflicting packets count as "repeated or stray" in the report. Their warnings come before any picture is saved, in ascending order of id, and two photographs that share an id each get their own.
- A packet file that can't be looked up or read is reported and counted as damaged, and so is a link that's broken or leads out of a folder that was named. Naming the links, as in `receive folder/*`, follows them. Folders inside a folder are passed over.
- `receive` saves nothing if it's given a name that doesn't exist, or a folder that it can't list.
- `receive` replaces the file at `--out`, unless that's an intact packet of any photograph, or can't be read to find out. Either stops the run before any packet is read, even if there are several photographs.
