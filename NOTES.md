# Notes

## Open questions
None.

## Rules that must always hold
1. My picture, and whether its words arrive, depend only on how many distinct intact packets arrived, and not on which ones, their order, repeats or damaged ones.
2. One more packet never makes my picture worse or loses its words. The exceptions, for both this rule and rule 1, are a packet that `send` didn't write but whose checksum is right, and one from another photograph with the same id. README.md has the details.
3. An earlier layer never needs more packets than a later one.
4. I never send more packets than my allowance, and each has exactly the size that I asked for, with words or without.
5. The table and the report tell the truth: each number of arrivals gives exactly the quality that they show, and gives the words just when the table says so.
6. A saved picture comes from its own photograph's intact packets alone. It's never saved without its own words, whole and exact, or with another photograph's. This and rules 1 and 5 rest on a 32-bit checksum and id, which don't stop a forger.
7. Another photograph's packets, however many, never change my picture or stop it from being saved, unless the two share an id. The machine has to have the memory and the disk for each picture, and README.md says what one can cost.
8. No packet is ever overwritten, and a preview never replaces the photograph that it's made from, named or given through `-`.
9. Words that `send` would have refused are never printed or saved.
10. Words in a rightly headed comment are never dropped as invalid without a warning, unless an option replaces them.
11. A preview is exactly the file that `receive` saves from that many packets.
12. Asking for a preview never changes the id, the table or the packets' bytes. `send` saves it only once all the packets are written, and they stay if it can't be saved.
13. `send` writes only its packets in `--out`, and its preview at `--preview`, which is never inside `--out`. A failure or a kill may leave a temporary file beside either. `plan` writes only at `--preview`.
14. Nothing is read but the places that the command line names, and the pictures' names beside `--out`.
15. Earlier packets, from before there were words, are still received.

## Other rules

### Planning and sending
- "Worse" means a larger sum of squared differences from the photograph's samples, which the table shows as PSNR.
- The loss estimate is taken as the mean of an uncertain rate, as reliable as a count over 20 packets.
- The whole allowance is always used. Room that the picture doesn't need goes to repair data, and what's left after that is zeros, which the table counts as picture bytes.
- There are at most 24 layers. One that's measured to be no better than an earlier one keeps the earlier picture, and its row repeats the quality.
- The first layer starts with 6 bytes, and 10 for each layer, that describe the picture. An allowance with no room for more gives a flat gray picture.
- `send` refuses a folder that isn't empty, since old packets would go out with the new. If it fails or is killed partway, the packets that it wrote stay, and the folder has to be emptied before another try.
- Sending the same photograph with the same words and options gives the same packets, so two such passes can be received together. A `--words-in` that changes the packets changes the id too.

### Words
- Words take 8 bytes more than their texts. Neither they nor their repair data are in the table's byte columns.
- Long words can make the first layer need more packets than it would without them.
- The argument after `--caption`, `--credit` or `--place` is its text, even if it begins with a dash. There's no year 0000.
- A comment only gives words if it's spelled as in a saved picture: `#`, a space, the heading with its capital, a colon and a space. Its text is all the rest of the line, up to a CR or LF, with any blanks. An empty text is invalid, and so gets a warning. Any other spelling, such as a tab straight after the colon, gets none.
- Words from comments count as words for `--words-in`, and an option can't leave one out. If they can't fit with any `--words-in`, they're refused by the names of their options.
- Words that arrive without a picture are printed even if another photograph's picture fails. If `send` would have refused them, standard error says that the photograph's packets don't describe a picture, and the exit code is unchanged.

### Previews
- A link at `--preview` is followed, even one that leads nowhere yet. So the preview is the photograph, or is inside `--out`, if that's where the file would be saved.
- A `--preview` that can't be looked up at first, or that climbs out of a folder that isn't there yet, as `d/../d/look.pgm` does, is only judged once the packets are written. If it still can't be looked up or read then, the preview isn't saved, and the exit code is 3.
- A preview or a picture is saved whole or not at all, through a hidden temporary file in its folder.

### Receiving
- `receive` saves nothing if it's given a name that doesn't exist, or a folder that it can't list.
- A packet file that can't be looked up or read is reported and counted as damaged, and so is a link that's broken or leads out of a folder that was named. Naming the links, as in `receive folder/*`, follows them. Folders inside a folder are passed over.
- If `--out` is an intact packet of any photograph, or can't be read to find out, the run stops before any packet is read, even if there are several photographs.
- With too few packets for the first layer, there's no table, since the table travels in that layer. The error is the same whether or not the words arrived.
- Conflicting packets, and those of any other photograph, count as "repeated or stray" in a picture's report.
- A report's counts of packets have commas from 1,000 up, apart from those that are damaged, or repeated or stray.
- Warnings of conflicting packets come before any picture is saved, in ascending order of id, and two photographs that share an id each get their own.
- Two photographs that share an id, and both have enough packets, give exit code 1 if `--id` names them.
- A link at one of several pictures' names is followed, as one at `--out` is. But that picture isn't saved if it would replace the file at `--out`, or a picture that this run has saved.
- If `--out` ends in a slash, the file's own name is empty, so several pictures are saved as `FOLDER/-ID`.
- A run that has nothing to print loses nothing, so it doesn't say that standard output can't be written.
