# Who Gets the Bean

This is a cut-and-choose game for the terminal. You share cakes with two computer guests at a winter party, and each cake hides a bean. Whoever gets the bean wears the crown. The cutter often knows where it is, and the way that they cut can give it away.

## How a cake is played

A cake is a ring of 18 spots. Each spot has one of four toppings, and one spot hides the bean.

1. **Everyone probes in private.** A knife feels the bean if it's at that spot, a bump if it's in the next spot on either side, and otherwise crumbs. The cutter probes up to four spots and the others up to two. A guest stops once they know where the bean is.
2. **The cutter makes three slices.** They can be of any width.
3. **Everyone picks a slice.** The guest at the cutter's left chooses first, and the cutter gets what's left.
4. **Everyone scores.** You get points for the toppings on your slice, and 30 more if it holds the bean. Each guest gives the four toppings 0, 1, 2 and 3 points a spot, in an order of their own. These tastes last all party, and everyone knows them.

The knife goes round the table, and reaches you for the third cake. After the last cake, you see what each cut gave away, which cut would have served you best, and the scores. The best score wins, and guests who tie share the win.

### Poor slices and trust

A cutter has to be happy with any slice. So if one is poor, with few of the toppings that they like and little width to make up for it, they may know that the bean is in it. Or it may be a trick. The computer guests read your cuts that way, as far as they trust you, and they play tricks of their own.

Trust moves only when the game has pointed out a poor slice in the cut that's served. The guests then trust that cutter more if the bean was in such a slice, up to 90%. Otherwise they feel fooled and trust the cutter less, down to 0%. A milder cut can still sway them, and costs no trust.

## Building and playing

Build the game, and start a party of six cakes:

    stet build
    tmp/main

`--cakes` sets the number of cakes. It has to be a multiple of three, so that everyone cuts equally often. `--seed` fixes the guests and the cakes, so the same answers repeat the whole party.

Answer each question with one line.

| To | Type |
|-|-|
| probe | a spot, such as `7` |
| try a cut | the spots where the three slices start, such as `1 7 13`. You can try as many cuts as you like |
| see a forecast for that cut | `think` |
| go back to your best try on this cake | `best`, which goes by the points that you can expect, whether or not you asked for a forecast |
| serve the cut | `serve` |
| pick a slice | `a`, `b` or `c` |
| see the rules, or leave | `help` or `quit` |

### An example

Start a short party:

    tmp/main --cakes 3 --seed 4

Type `2`, `c`, `5`, `7` and `a`, each on its own line, to play the two cakes that Felix and Anton cut. The third is yours, so probe it at `1`, `4`, `7` and `10`. The game then goes on like this, where you type the line after each `>` question:

```
Felix trusts your cuts 75%, and Anton 80%.
> Where does each slice start? Type three spots, such as 1 7 13.
3 5 14

  slice     C  C| A  A| B  B  B  B  B  B  B  B  B| C  C  C  C  C
  spot      1  2| 3  4| 5  6  7  8  9 10 11 12 13|14 15 16 17 18
  topping   ~  ~| %  %| *  *  @  @  *  *  *  @  @| @  %  %  ~  ~
  You       1  1| 0  0| 2  2  3  3  2  2  2  3  3| 3  0  0  1  1
  Felix     2  2| 3  3| 1  1  0  0  1  1  1  0  0| 0  3  3  2  2
  Anton     0  0| 3  3| 1  1  2  2  1  1  1  2  2| 2  3  3  0  0
  bean      .  ?| .  .| .  .  .  .  .  .  .  .  .| .  .  .  .  ?

  slice  spots  You  Felix  Anton  bean, by your probes
  A      3-4      0      6      6                    0%
  B      5-13    22      5     13                    0%
  C      14-2     7     14      8                  100%

Without the bean, A would be a poor slice for you. The others will notice.
> Type serve, think or best, or try three other spots.
think

  chance of getting    A    B    C
  Felix              55%   1%  44%
  Anton              24%  56%  20%
  You                21%  43%  36%
You can expect 22.8 points. Your chance of the crown is 36%.
The chance that they'll feel fooled is 100%.

> Type serve, think or best, or try three other spots.
serve
Felix takes A.
Anton takes C.
You take what's left, B.

Everyone bites. The bean is at 2, in slice C.
\^^^/  Anton wears the crown!
```

The rows with names give each guest's points for each spot. The bean row shows that your probes leave the bean at 2 or 18, and both are in slice C. Slice A is a bluff, and it works: Felix takes it. But Anton takes C and the crown, and both of them trust you less afterward.

## What's proved

`stet prove` shows that these rules hold in every party. They're about the game's inner workings, and only the rule for serving reaches as far as what you type. A poor slice here is one that's worth under half of an even share, as NOTES.md defines it.

- **Slices.** The three slices cover the whole cake, and no two overlap. Everyone gets a different one, and the cutter chooses last.
- **The bean.** It stays where it was baked, and every probe feels it truthfully. Exactly one slice holds it, and whoever gets that slice is crowned.
- **Scores.** A guest scores their own slice by their own taste, plus the crown if it holds the bean. Scores add up from cake to cake, and the winners are those with the best.
- **Probing.** A guest probes until they've used their allowance or know where the bean is. A computer guest only tries a spot that leaves the fewest places for the bean at worst.
- **No peeking.** A computer guest decides from just its own probes, what the table can see, and dice that nobody else's probes affect. While a cake is played, you're only handed probes that you asked for.
- **Picks.** A computer guest never passes over a slice that it values more, by its own tastes and beliefs. It believes that the bean may be at just those spots that its probes allow.
- **Tricks.** A computer cutter who has felt only crumbs plans no trick. It never plans a decoy at a spot where its probes allow the bean.
- **Reading a cut.** A cut never raises a reader's chance for a slice that's worth an even share or more. Three slices of equal worth change no computer guest's mind.
- **Trust.** Only a cutter's own cuts move the trust in them. It rises when the bean was in a poor slice, and falls when there was a poor slice and the bean was in none, within 0% and 90%. Otherwise it stays put.
- **Forecasts.** A forecast uses only your own probes and what the table can see. It never gives 0% to what then happens, nor 100% to what doesn't. That rests on two facts about forecasts that are only tested.
- **Serving.** `best` only goes back to a cut that you tried on this cake. The cut that's served is the one that was shown last, and only a line whose one word is `serve` or `s` serves it.
- **The recap.** It only says that a cut showed the bean if the bean's slice would draw the most of an onlooker's belief, and that it pointed the wrong way if an empty slice would draw more. Its replay of the picks never gives one slice to two guests. What it says of your best cut uses no hindsight.

## What's only tested

`stet test --scripts` tries these on examples, and nothing proves them.

- **The keyboard and the screen.** What you type is read correctly, and your probes and pick are the ones that are played. What's printed is true to the game, including the help and the slices that it calls poor. `serve` always does serve a cut that you've tried.
- **Finishing.** A party can be played to its end without a crash, and a seed repeats it. A party of 99 cakes takes under two seconds.
- **What the proofs start from.** The tests check each guest's liking for a topping, their first trust, their allowance of probes, and the count of places that a probe leaves.
- **The dice.** The bean can be baked into any spot, and equally good probes are equally likely. The dice give nothing away, so a computer guest acts the same wherever the bean is, until its own knife can tell.
- **Computer cuts.** A cut fits its cutter's plan, and each character tries tricks as often as it should.
- **Reading a cut.** A poor slice draws as much belief as NOTES.md says. Over 300 parties, reading the cuts scores more than ignoring them.
- **Forecasts.** Their chances and points are right, and thinking changes nothing else. The proof about 0% and 100% takes two facts from tests: `think` forecasts the cake that's then played, and the game lists every way that a guest may have probed.
- **The best cut.** `best` finds the best of your tries, and the recap finds the best of all cuts.
- **The rest of the recap.** Its tables, its other sentences and the thresholds for its verdicts are right.

As the game runs, it checks `--cakes` and each answer. It also checks some of its own indexes, sums and preconditions. Only a bug could fail one of those, and that would stop the game.

## The code

- src/round.stet plays one cake, and states most of the rules. src/party.stet states those that span cakes.
- src/reading.stet infers the bean from a cut, src/belief.stet values slices, and src/cutting.stet plans cuts.
- src/forecast.stet forecasts the player's cuts, over the turns with the knife that src/findings.stet lists.
- Only src/main.stet and src/dialog.stet read or print. The words come from src/story.stet, src/thinking.stet and src/recap.stet.
- src/proofs has the longer lemmas. A module's tests lie beside it, and src/play_*.tests play the whole game, with a file for each rule.

NOTES.md has the finer rules.
