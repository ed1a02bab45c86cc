# Notes

## Open questions
None.

## Rules that must always hold
1. The slices cover the whole cake, and no two overlap.
2. Exactly one slice holds the bean, and whoever gets that slice wears the crown.
3. The bean never moves after baking, and my knife never lies about it.
4. A computer guest always picks the slice it values most, under its own beliefs and tastes.
5. Everyone gets one slice, and the cutter chooses last.
6. Nobody peeks: a guest acts only on their own probes and on what the whole table can see.
7. What the recap says would have happened could all have happened together: it never gives one slice to two guests.
8. Reading a cut never raises anyone's chance for a slice that's worth an even share or more. A cut into three slices of equal worth changes nobody's mind.
9. A forecast doesn't peek. It's the same wherever the bean really is, among the spots that the player's probes allow, and whatever the guests really felt.
10. What then happens was never forecast at 0%.
11. Thinking changes nothing that anyone does or scores, with no exception.
12. `best` only ever goes back to a cut that the player tried in this cake.
13. The cut that's served is the one that was shown last, and it's served only by a line that the player typed whose one word is `serve` or `s`.
14. What the help says about trust is true of every cut.

## Other rules
- The cake has 18 spots. The cutter probes up to four and the others up to two, and a guest stops once they know where the bean is.
- A knife feels the bean at its own spot, and a bump if the bean is in the next one.
- Each guest gives the four toppings 0, 1, 2 and 3 points a spot, in some order, for the whole party. Everyone knows these tastes.
- Two of four characters are invited. They differ in how much they trust a cut, and in how often they try a trick.
- The knife goes round the table and reaches the player third. Choosing starts at the cutter's left.
- `--cakes` has to be a multiple of three, since the cutter is at a disadvantage.
- A slice's worth is its toppings by the cutter's taste, plus 5/3 of a point a spot, unrounded, which is its share of the crown's 30. Nobody's probes come into it. An even share is a third of the three slices' worth.
- A slice draws the reader's trust, times the fraction of an even share that its worth lacks. Fractions that add up to more than one are scaled down to one. What a slice draws is spread over its spots, the rest is spread over the ring, and the reader's own probes then rule spots out. The choosers, a computer cutter who foresees their picks, and the recap's onlooker all read a cut this way.
- Belief is kept in whole 18,000ths, and the rounded belief is the guest's own. So a printed chance can be one point off the exact one, and the rounding can also settle a tie or a near tie between slices. A forecast follows what the guest really does.
- Computer guests learn nothing about the bean from others' picks.
- A slice that's worth under half of an even share is suspicious, and the game points it out. If the bean was in such a slice, trust in that cutter rises halfway to 90%. If it was elsewhere, trust halves.
- A computer guest who values two slices equally, by that rounded belief, takes the earlier letter.
- A computer cutter who has felt only crumbs cuts honestly. So does one who expects to be left with their own decoy.
- The recap judges a cut by how it would move an onlooker who has no probes, and trusts it 80%. A cut "hinted at the bean" if it added 10 points to the chance of the bean's slice, and "gave the bean away" at 25, provided that no empty slice gained as much. If one did, it "pointed two ways", or "the wrong way" if that slice gained 20 more. Below 10, it "pointed the wrong way" if an empty slice gained 20, and otherwise "gave little away".
- What the recap says would have happened comes from one replay of the picks, in order, in which no computer guest reads the cut. They keep their probes, tastes and rule for ties, and if the player chose before them, that pick stands.
- If the player cut, and the first chooser was talked round, the recap says what the second would have taken "had nobody read the cut", and what that would have left the player. It does so even if that guest had found the bean, or would have ended with the same slice.
- In each cake that the player cuts, they're told each guest's trust in them once, just before the first question about the cut. If that cake moves either one's trust, both are told again after its scores.
- A computer guest probes a spot that leaves the fewest possible spots at worst, and each such spot is equally likely.
- `think` forecasts the last cut that the player tried, and a cut that's refused doesn't count as tried. At any other question it says when it can be used, and asks again. It uses up no probe.
- `best` goes back to the cut with the most expected points, unrounded, of those that the player has tried in this cake, with or without `think`. Of equals, it's the one that was tried first. It names that cut and its points, and shows it as if its spots had been typed, even if the player was on it already. That's then the last cut tried. At any other question it says when it can be used, and asks again. It uses up no probe.
- A forecast is exact. Each spot that the player's probes allow is equally likely to hold the bean. Given that spot, each guest has probed in their usual way, independently of the other, and then picks just as they really would. The expected points include the crown.
- Only if the cut has a suspicious slice does a forecast give the chance that they'll feel fooled, which is that the bean is in no suspicious slice.
- A forecast's chances are rounded to whole percents, and its points to one decimal, halves up. Only the impossible is 0% and only the certain is 100%. Any other chance that would round to those is `<1%` or `>99%`.
- For each cake that the player cut, the recap says what they could expect from that cut and from the best of all 816, by the probes and the trust that they had then. Ties go to the lowest first spot, then the second, then the third. If no cut beats theirs, it says so. Cuts are compared unrounded, so a better one can show the same points.
- Guests who tie for the best score share the win.
- Answers may be in either case, and commas count as spaces, as do tabs, carriage returns and form feeds. `h` or `?` is short for `help`, `s` for `serve`, and `t` for `think`. `best` has no short form, since `b` picks a slice.
- `q` alone prints "Type quit to go home." and asks the same question again. It uses up no probe, and a cut that was being tried can still be served.
- Quitting, or the end of the input, shows the recap of the finished cakes, names no winner and exits with 0. If the input can't be read, the game says why and exits with 1, with no recap.
- A seed fixes the guests and the cakes. With the same answers, it repeats the whole party.
