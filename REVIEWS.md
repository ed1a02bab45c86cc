# Reviews

## 2027-01-07, of 53fe9a5

No bug found.

### For the owner to decide
1. **`best` can go back to a cut that was never thought over.** With `--cakes 3 --seed 4`, answer `2`, `c`, `5`, `7`, `a`, `1`, `4`, `7`, `10`, `1 5 9`, `think`, `14 3 5`, `best`. The ticket chooses among "the cuts that I've thought over", which would give 1 5 9, with 9.7 points. The game names 3 5 14, with 22.8. This is NOTES.md's open question: the ticket's wording would let `think` change the scores, against rule 11.
2. **Rounded belief can change a computer guest's pick.** NOTES.md says only that it can put a printed chance one point off. With `--cakes 3 --seed 19`, answer `3`, `8`, `a`, `b`, `3`, `8`, `a`, `b`, `3`, `8`, `12`, `16` (some are refused), then `8 11 17`, `think`, `serve`. Unrounded, B and C are worth exactly the same to Anton, so the rule for ties would give him B. He takes C. The forecast gives him 0% for B and the player 8.0 points, where unrounded beliefs would give 6% and 8.7. It changed 2 picks in 17,166 cakes. It isn't listed as a bug, since the rounded belief is the guest's own, and the forecast is true to what they do.

### What was tried
- 1,500 parties of 3 to 30 cakes (17,166 cakes), played through the built program with random probes, cuts, picks and wrong answers, against a separate model written from NOTES.md. Everything compared agreed: 22,448 forecasts, 9,600 uses of `best`, trust, scores, winners and shared wins, and the recap's verdicts, tables and sentences about picks. Each computer pick fitted some probes that the guest could have made. For 291 cakes the recap's best cut was checked against all 816. Which cut a computer guest chooses wasn't modelled.
- The same cut twice and in another order, `best` twice, `best` and `serve` before any cut, `best 1`, tabs, CR LF, `+1 05 9`, a NUL and full-width digits.
- Input that ends while a cut is being tried (it isn't served), a last line with no newline, Ctrl-D on a terminal, a folder or a closed file as input, a full disk as output, and the game piped into itself.
- The smallest and largest seeds, bad options, the largest `--cakes` left early, and 999 cakes with `think` and `best` in each of the player's own (5 s).

### What the claims permit
Each of these slips was planted in a scratch copy, and all 141 claims were still proved. Neither is in the game.
- The player's turn to cut is handed the wrong trust. Picks that were forecast at 0% then happen. Tests catch it.
- An empty line counts as `s`, so a cut is served without the player saying so. No claim ties an answer to the line that was typed.

## 2027-01-07, of 183d39f

No bug found. This review looked where the one above didn't, and mostly at how computer guests cut.

### For the owner to decide
1. **A decoy that's just wide enough can fool a guest and cost no trust.** With `--cakes 3 --seed 4`, answer `2`, `c`, `5`, `7`, `a`, `1`, `4`, `7`, `10`, `3 7 14`, `think`, `serve`. The recap says "your cut pointed the wrong way" and "The cut talked Felix out of C and into A", where C held the bean. Yet the forecast says nothing of fooling, and nobody's trust moves, though the help says that guests "remember being fooled". Likewise, 112 of 2,107 computer decoys drew no "Why cut so?" and cost no trust, as in the first cake of `--seed 90`. It isn't listed as a bug, since NOTES.md moves trust only for a slice that's worth under half of an even share.

### What was tried
- 2,000 parties (22,800 cakes) through the built program. Each of the 15,200 computer cuts was among the best, of all 816, for the plan and the knowledge that the recap reported and the trust at the time. The model for this follows src/cutting.stet, since NOTES.md doesn't give the whole rule. No decoy held the bean, and no cutter played a trick after only crumbs or cut a decoy that they expected to be left with. A few of the rarest pairs of plan and verdict were read by hand.
- In the same parties, the drawing of each served cut, its table of slices, the warning of a poor slice, the bean row after each probe and what the recap says the player knew. All were right, and no line was over 79 columns.
- Fairness of the dice: the bean's spot, its topping, its step from cake to cake and from seed to seed, who's invited, and how often a cutter feels only crumbs. No bias held up on a fresh sample, and nearby seeds shared no cake.
- 3,000 parties, each played three ways. Other probes and picks by the player changed no computer cut, belief or trust. Adding `think`, `help`, `q`, other tries and `best`, and then serving the same cut, left the recap the same.
- Answers sent only once the question had arrived through a pipe, a byte at a time, on input that doesn't block, and after the game was stopped and continued or sent a resize signal. Ctrl-C ends the game at once, with no recap.
- A byte-order mark, a lone CR, an arrow key, a no-break space, `1-7-13`, `1 7 13 serve`, and repeated or misspelt options. The seed that's printed after a party with no `--seed` repeats it.
- 9,999 cakes, which took 74 s and 34 MB.
