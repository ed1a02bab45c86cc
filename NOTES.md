# Notes

## Rules that must always hold
1. The slices cover the whole cake, and no two overlap.
2. Exactly one slice holds the bean, and whoever gets that slice wears the crown.
3. The bean never moves after baking, and the player's knife never lies about it.
4. A computer guest always picks the slice it values most, under its own beliefs and tastes.
5. Everyone gets one slice, and the cutter chooses last.
6. Nobody peeks: a guest acts only on their own probes and on what the whole table can see.
7. What the recap says would have happened could all have happened together: it never gives one slice to two guests.
8. Reading a cut never raises anyone's chance for a slice that's worth an even share or more. A cut into three slices of equal worth changes nobody's mind.
9. A forecast doesn't peek. It's the same wherever the bean really is, among the spots that the player's probes allow, and whatever the guests really felt.
10. What then happens was never forecast at 0%.
11. Thinking changes nothing that anyone does or scores.
12. `best` only ever goes back to a cut that the player tried in this cake.
13. The cut that's served is the one that was shown last, and it's served only by a line that the player typed whose one word is `serve` or `s`.
14. What the help says about trust is true of every cut.

## Other rules
SPEC.md and README.md give the basic rules of play, which aren't repeated here.

### Computer guests
- **Characters.** Two of four are invited. They differ in how much they trust a cut, and in how often they try a trick.
- **Picks by others** tell a computer guest nothing about the bean.
- **Decoys.** A computer cutter who expects to be left with their own decoy cuts honestly instead.
- **Rounded belief and ties.** Belief is kept in whole 18,000ths, and a guest goes by that rounded belief. So a printed chance can be one point off the exact one, and the rounding can settle a tie or a near tie between slices. A guest who still values two slices equally takes the earlier letter.

### Cuts and trust
- **Worth.** A slice's worth is its toppings by the cutter's taste, plus 5/3 of a point a spot, unrounded, which is its share of the crown's 30. Nobody's probes come into it. An even share is a third of the three slices' worth. A slice that's worth under half of an even share is suspicious, and the game points it out as poor.
- **Reading a cut.** A slice draws the reader's trust, times the fraction of an even share that its worth lacks. Fractions that add up to more than one are scaled down to one. What a slice draws is spread over its spots, the rest is spread over the ring, and the reader's own probes then rule spots out. The choosers, a computer cutter who foresees their picks, and the recap's onlooker all read a cut this way.
- **Trust.** If the bean was in a suspicious slice, trust in that cutter rises halfway to 90%. If there was such a slice and the bean was in none, trust halves.
- **Telling trust.** In each cake that the player cuts, they're told each guest's trust in them once, just before the first question about the cut. If that cake moves either one's trust, both are told again after its scores.

### Forecasts and the best cut
- **A forecast** is exact. Each spot that the player's probes allow is equally likely to hold the bean. Given that spot, each guest has probed in their usual way, independently of the other, and then picks just as they really would. The expected points include the crown. Only if the cut has a suspicious slice does it give the chance that they'll feel fooled, which is that the bean is in no suspicious slice.
- **Its numbers.** Chances are rounded to whole percents, and points to one decimal, halves up. Only the impossible is 0% and only the certain is 100%. Any other chance that would round to those is `<1%` or `>99%`.
- **The best cut** is the one with the most expected points, unrounded, so a better cut can show the same points. Of equals, `best` takes the one that was tried first, and the recap the one with the lowest first spot, then second, then third.
- **`think` and `best`.** `think` forecasts the last cut that the player tried, and a cut that's refused doesn't count as tried. `best` names the best cut so far and its points, and shows it as if its spots had been typed, even if the player was on it already. That's then the last cut tried.

### The recap
- **Verdicts.** The recap judges a cut by how it would move an onlooker who has no probes, and trusts it 80%. A cut "hinted at the bean" if it added 10 points to the chance of the bean's slice, and "gave the bean away" at 25, provided that no empty slice gained as much. If one did, it "pointed two ways", or "the wrong way" if that slice gained 20 more. Below 10, it "pointed the wrong way" if an empty slice gained 20, and otherwise "gave little away".
- **What would have happened** comes from one replay of the picks, in order, in which no computer guest reads the cut. They keep their probes, tastes and rule for ties, and if the player chose before them, that pick stands. If the player cut, and the first chooser was talked round, the recap says what the second would have taken "had nobody read the cut", and what that would have left the player. It does so even if that guest had found the bean, or would have ended with the same slice.
- **The player's cuts.** For each, the recap says what they could expect from that cut and from the best of all 816, by the probes and the trust that they had then. If no cut beats theirs, it says so.

### Answers
- **Spelling.** Answers may be in either case, and commas count as spaces, as do tabs, carriage returns and form feeds. `h` or `?` is short for `help`, `s` for `serve`, and `t` for `think`. `best` has no short form, since `b` picks a slice.
- **Asking again.** `q` alone prints "Type quit to go home." Unless the player is trying a cut, `think` and `best` say when they can be used. Each then asks the same question again, and uses up no probe. A cut that was being tried can still be served.
- **Leaving.** Quitting, or the end of the input, shows the recap of the finished cakes, names no winner and exits with 0. If the input can't be read, the game says why and exits with 1, with no recap.
