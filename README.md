# Who Gets the Bean

A cut-and-choose game for the terminal. You and two computer guests share ring cakes, each with a hidden bean. Everyone probes a few spots in private, one of you cuts three slices, and the cutter chooses last. You score your slice's toppings by your own taste, and 30 more if it holds the bean.

A cutter has to be happy with any slice, so a poor one suggests that the bean is in it, unless it's a trick. Width counts too: a slice is worth its toppings by the cutter's taste, plus its share of the crown by its width. The computer guests read your cuts that way, and cut decoys of their own.

Trust moves only when the game has pointed out a poor slice in the cut that's served. The guests then trust that cutter more if the bean was in such a slice, up to 90%. Otherwise they feel fooled and trust the cutter less, down to 0%. A milder cut can still sway them, and costs no trust.

When you cut, you're told how far the guests trust you, and before you serve you can ask for a forecast, or go back to your best try. At the end you see the scores, what each cut gave away, and which cut would have served you best.

## Playing

    stet build
    tmp/main                       # six cakes
    tmp/main --cakes 3 --seed 4    # a shorter party, with the same guests and cakes each time

Answer each question with one line:

| To | Type |
|-|-|
| probe | a spot, such as `7` |
| cut | the spots where the three slices start, such as `1 7 13`. Try as many cuts as you like, and then type `serve` |
| think a cut over | `think`, once you've tried one. It shows who's likely to get each slice, and the points that you can expect |
| go back to your best cut | `best`, once you've tried one. Of the cuts that you've tried on this cake, with or without `think`, it goes back to the one with the most points to expect |
| pick | `a`, `b` or `c` |
| see the rules, or leave | `help` or `quit` |

## What's proved

Except for the line that serves your cut, the proofs stop short of the keyboard and the screen. For every rule here, it's only tested that the rest of what you type is read correctly, that your own probes and pick are the ones played, and that what's printed is true to the game. Each rule also names any other part of it that's only tested.

- **The slices.** The three slices cover the whole cake, and no two overlap. Everyone gets a different one, which is the one that was chosen in their turn. Choosing starts at the cutter's left, and the cutter is last.
- **The crown.** Exactly one slice holds the bean, and the guest who gets it is the one who's crowned.
- **The bean.** In every cake of a party, the bean is found where that cake was baked with it, and every probe felt it truthfully. That baking can put it in any spot is only tested.
- **A computer guest's pick.** No computer guest passes over a slice that it expects more points from, by its own tastes and beliefs. Those beliefs come from its own probes, and from reading the cut with its own trust in the cutter. No cut, however misleading, makes it rule out a spot that its probes allow, or believe in one that they don't.
- **Reading a cut.** Whatever a reader has felt, and however much they trust the cutter, a cut never raises their chance for a slice that's worth an even share or more. A cut into three slices of equal worth changes nobody's chances, and no computer guest's pick. A slice counts as suspicious just when it's worth under half of an even share. That a poor slice does draw belief, and how much, is only tested.
- **Trust.** However long the party, each computer guest acts on its own trust in the cutter. Only that cutter's earlier cuts have moved it, once each, by the rule in NOTES.md. It never falls below where it started unless that cutter has cut a suspicious slice with the bean elsewhere, which an honest cutter can do too. A cut raises it just when the bean was in a suspicious slice, unless it's at 90% already. A cut lowers it just when there was such a slice and the bean was in none, unless it's at 0%. Three things are only tested: where it starts, that the slices that the game points out are the suspicious ones, and that the help's words match this rule.
- **Computer guests don't peek.** To probe, cut or pick, a computer guest is handed just its own probes, what the table can see, and random numbers that nobody else's probes can affect. What it decides is what's played, with no second try. Those numbers come from the same seed as the cake, and it's only tested that they give nothing away about the bean.
- **You can't peek either.** While a cake is played, the only probes that reach you are real ones, at spots that you asked for.
- **Probing.** A guest probes until they've used their allowance or know where the bean is, and no longer. A computer guest only tries a spot that, at worst, leaves the fewest places for the bean. Three things are only tested: counting those places, that equally good spots are equally likely, and that the allowance is four for the cutter and two for the others.
- **Tricks.** A computer cutter who has felt only crumbs plans no trick, and never plans a decoy at a spot where its probes allow the bean. That the cut fits the plan is only tested.
- **Scores.** A guest scores their own slice's toppings by their own taste, and the crown's points if it holds the bean. Scores add up from cake to cake, and the winners are just those with the best score.
- **The recap's verdicts.** A cut is only said to hint at the bean, or to give it away, if it would draw more of an onlooker's belief to the bean's slice than to any other. It's only said to point the wrong way if it would draw more to an empty slice. How much it draws, and how much each verdict takes, is only tested.
- **What would have happened.** The recap replays the picks as if nobody had read the cut. That replay never gives one slice to two guests. If you chose first, that pick stands, and each computer guest picks from what would be left, by their own probes and tastes.
- **A forecast doesn't peek.** It's made from just your own probes and what the table can see. The recap's sentence about the best cut is the same wherever the bean was, among the spots that those probes allow, and whatever the guests felt or picked.
- **What happens was never forecast at 0%.** Nor was what doesn't happen forecast at 100%. That goes for who gets each slice, whether you're crowned and whether the guests are fooled. A forecast never rounds a chance to 0% or 100%. The proof takes two things from tests: that `think` uses the same cake, guests, trust, probes and cut that are then played, and that the game's list of ways that a guest may have probed is complete. How big the chances are, and the expected points, are only tested.
- **Going back.** `best` only ever goes back to a cut that you tried on this cake. That it's the best of them, and the first of equals, is only tested.
- **Serving.** When you cut, the slices are picked from the cut that was shown last, and only if the last line that the game read from you has the one word `serve` or `s`, in either case, with nothing but white space and commas around it. That such a line always does serve a cut that you've tried is only tested.

The proofs don't say that a cake is ever finished, or that the game can't crash. They rely on a lookup of a guest's liking for a topping, which is only tested.

## What's only tested

Besides what's named above:

- That computer guests act the same when only your probes differ, or when the bean is moved and their own knives can't tell.
- Which cut computer guests choose, and how often they try a trick.
- That a forecast's numbers agree with a plain version, and with how real cakes turn out.
- That thinking changes nothing else in a party, including where `best` goes.
- That the recap finds the best cut, and that 99 cakes take under two seconds.
- The rest of the recap.
- That a party can be played to its end, whatever else is typed, and that a seed repeats it.
- That reading the cuts scores more than ignoring them, over 300 simulated parties.

## What's checked as it runs

`--cakes` and each answer are checked as they're read. Some indexes, sums and preconditions inside the game are checked too, such as that a guest has a slice left to pick. Only a bug could fail one of those, and it would stop the game.

## The code

src/round.stet plays one cake, and states most of the rules. src/party.stet states those that span cakes, and src/main.stet those about what reaches the player. src/reading.stet infers the bean from a cut, src/belief.stet values slices, and src/cutting.stet plans cuts. src/forecast.stet forecasts the player's cuts, over the turns with the knife that src/findings.stet lists, and src/thinking.stet words the result. Only src/main.stet and src/dialog.stet read or print. NOTES.md has the finer rules.
