# Reviews

## 2027-01-07, of 53fe9a5

No bug found.

### For the owner to decide
1. **`best` can go back to a cut that was never thought over.** With `--cakes 3 --seed 4`, answer `2`, `c`, `5`, `7`, `a`, `1`, `4`, `7`, `10`, `1 5 9`, `think`, `14 3 5`, `best`. The ticket chooses among "the cuts that I've thought over", which would give 1 5 9, with 9.7 points. The game names 3 5 14, with 22.8. This is NOTES.md's open question: the ticket's wording would let `think` change the scores, against rule 11.
2. **Rounded belief can change a computer guest's pick.** NOTES.md says only that it can put a printed chance one point off. With `--cakes 3 --seed 19`, answer `3`, `8`, `a`, `b`, `3`, `8`, `a`, `b`, `3`, `8`, `12`, `16` (some are refused), then `8 11 17`, `think`, `serve`. Unrounded, B and C are worth exactly the same to Anton, so the rule for ties would give him B. He takes C. The forecast gives him 0% for B and the player 8.0 points, where unrounded beliefs would give 6% and 8.7. It changed 2 picks in 17,166 cakes. It isn't listed as a bug, since the rounded belief is the guest's own, and the forecast is true to what they do.

### What was tried
- 1,500 parties of 3 to 30 cakes (17,166 cakes), played through the built program with random probes, cuts, picks and wrong answers, against a separate model written from NOTES.md. Everything compared agreed: 22,448 forecasts, 9,600 uses of `best`, trust, scores, winners and shared wins, and the recap's verdicts, tables and sentences about picks. Each computer pick fitted some probes that the guest could have made. For 291 cakes the recap's best cut was checked against all 816. Which cut a computer guest chooses wasn't modelled.
- The same cut twice and in another order, `best` twice, `best` and `serve` before any cut, `best 1`, tabs, CR LF, `+1 05 9`, a NUL and full-width digits.
- Input that ends while a cut is being tried (it isn't served), a last line with no newline, Ctrl-D on a terminal, a folder or a closed file as input, a full disk as output, and the game piped into itself.
- The smallest and largest seeds, bad options, the largest `--cakes` left early, and 999 cakes with `think` and `best` in each of the player's own (5 s).

### What the claims permit
Each of these slips was planted in a scratch copy, and all 141 claims were still proved. Neither is in the game.
- The player's turn to cut is handed the wrong trust. Picks that were forecast at 0% then happen. Tests catch it.
- An empty line counts as `s`, so a cut is served without the player saying so. No claim ties an answer to the line that was typed.
