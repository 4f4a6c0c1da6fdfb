import random

test "the dice give the library's numbers" (seed: u64) {
  var dice = Dice.new(seed), rng = random.new(seed)
  for _ in 0..20 { expect dice.roll() == rng.next() }
}

test "blocks give the same numbers as rolling one at a time" {
  seed = u64(each(1, 18))
  var dice = Dice.new(seed), block = Block.starting_at(dice)
  for _ in 0..3 {
    var rolled = List.filled(lanes * stretch, u64(0))
    next = block.roll((at, rolls) => {
      for lane in 0..lanes { rolled[lane * stretch + at] = rolls[lane] }
    })

    for at, roll in rolled {
      if at % 1000 == 0 { expect block.dice_at(at / stretch, at % stretch) == dice }
      expect roll == dice.roll()
    }

    block = next
  }
}
