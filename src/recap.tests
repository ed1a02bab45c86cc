import random
import ./cake { Cake }
import ./fixtures { Stubborn, scene_with, toppings, trio }
import ./ring { Cut, Spot }

fn players_cut(cut: Cut, bean: Spot) -> Round {
  var stubborn = Stubborn { cut }, rng = random.new(1)
  round.play(scene_with(player), Cake(toppings, bean), edit stubborn, edit rng)
}

// To the player, slice A's toppings are worth 0, 6 and 8 points in these cuts, of 26 in all.
const sliver = Cut { a: 0, b: 1, c: 9 }
const lean = Cut { a: 0, b: 5, c: 13 }
const even = Cut { a: 0, b: 6, c: 13 }

test "a cut is judged by where the bean really was" {
  expect verdict(players_cut(sliver, 0)) == :betrayed
  expect verdict(players_cut(sliver, 5)) == :misled
  expect verdict(players_cut(lean, 0)) == :hinted
  expect verdict(players_cut(even, each(0, 7, 15))) == :silent
}

test "the recap says what the cutter knew" {
  expect knife_and_plan(players_cut(even, 3)) == "You had found the bean."
  expect knife_and_plan(players_cut(even, 14)) == "You had felt only crumbs, at 1, 4, 7 and 10."
}

expect result_line(trio, [1]) == "Odile wins the party!"
expect result_line(trio, [0, 2]) == "You and Marta share the win!"
