# Who Gets the Bean

A cut-and-choose game for the terminal. You and two computer guests share ring cakes, each with a hidden bean. Everyone probes a few spots in private, one of you cuts three slices, and the cutter chooses last. You score your slice's toppings by your own taste, and 30 more if it holds the bean.

A cutter has to be happy with any slice, so a poor one suggests that the bean is in it, unless it's a trick. The computer guests read your cuts that way, cut decoys of their own, and remember being fooled. At the end you see the scores, and what each cut gave away.

## Playing

    stet build
    tmp/main                       # six cakes
    tmp/main --cakes 3 --seed 4    # a shorter party, with the same guests and cakes each time

Answer each question with one line:

| To | Type |
|-|-|
| probe | a spot, such as `7` |
| cut | the spots where the three slices start, such as `1 7 13`. Try as many cuts as you like, and then type `serve` |
| pick | `a`, `b` or `c` |
| see the rules, or leave | `help` or `quit` |

## What's proved

- The three slices cover the whole cake, and no two overlap.
- Exactly one slice holds the bean, and the guest who gets it is the one who's crowned.
- The bean is found where it was baked, and every probe felt it truthfully.
- Everyone gets a different slice, and the cutter gets the one that's chosen last.
- No computer guest passes over a slice that it expects more points from, by its own tastes and beliefs.
- No cut, however misleading, makes a computer guest rule out a spot that its own probes allow, or believe in one that they don't.

## What's only tested

- How much belief a cut shifts, how trust changes, and how computer guests probe and cut.
- That nobody peeks. A guest's decisions are handed only the public scene and that guest's probes, and a test checks what the player is told.
- The running scores, the recap, and all that's read and printed.
- That reading the cuts scores more than ignoring them, over 300 simulated parties.

## The code

src/round.stet plays one cake, and states most of the rules. src/reading.stet infers the bean from a cut, src/belief.stet values slices, and src/cutting.stet plans cuts. Only src/main.stet and src/dialog.stet read or print. NOTES.md has the finer rules.
