# Notes

## Open questions about the spec
- **How near is "nearly as well"?** A match scores about 1. A rival is near if it trails by no more than 0.4, plus 0.1 for each match of the best alignment that it gives up.
- **Is a doubt about one peak a "different alignment"?** Here it is. A peak between two close lines makes the reply ambiguous, even though both readings give almost the same calibration.
- **Are three peaks always enough?** Here they aren't. With scale and offset both free, long lists line up three peaks by luck, so an alignment that chance could explain isn't confirmed.
- **What are heights for?** They choose between alignments that fit about equally. They can't rule one out, since a detector's efficiency varies with energy.
- **Which lines are strong?** Those with an intensity of 10 or more, unless the request gives another threshold.

## Rules that must always hold
1. No reference line is given to two peaks, and no peak gets two lines.
2. Matches keep their order: a peak further along the spectrum has a higher energy.
3. Two peaks alone are never called a confirmed calibration.
4. If a different alignment fits nearly as well, I'm told, and nothing is called confirmed.
5. Every peak that I sent is either named or listed as unexplained, and every strong line is either matched or listed as missing.
6. The calibration that I'm given puts each named peak within my tolerance of its line.
7. I'm never told that my detector has drifted, or that it hasn't, on a calibration that isn't confirmed.
