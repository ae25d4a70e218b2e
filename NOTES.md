# Notes

## Open questions
- **How far should the loss estimate be trusted?** The spec only calls it an estimate. It's taken as the mean of an uncertain rate, about as reliable as a count over 20 trial packets. An exact rate would leave a link that's a little worse than expected with no picture at all. An estimate of 0 is taken at its word.
- **What does "worse" mean?** Here it's a larger sum of squared differences from the photograph's samples, which the table shows as PSNR.
- **Which picture formats?** The spec names none. The program reads and writes binary PGM and PPM with 8 bits a sample.

## Rules that must always hold
1. My picture depends only on how many distinct intact packets arrived, and not on which ones, their order, repeats or damaged ones.
2. One more packet never makes my picture worse.
3. An earlier layer never needs more packets than a later one.
4. I never send more packets than my allowance, and each has exactly the size that I asked for.
5. The table tells the truth: each number of arrivals gives exactly the quality that it shows.
6. A damaged packet, or one from another photograph, never gets into my picture.
