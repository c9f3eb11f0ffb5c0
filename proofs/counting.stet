// Why a search makes exactly rounds^levels playouts. The rounds that its levels have ended are the
// digits of a number in base `rounds`, and a level that ends carries 1 to the level above.
part of rollout

// How many playouts went into the rounds that these levels have ended.
spec fn playouts_behind<P: Problem>(levels: [Level<P>], settings: Settings) -> Int {
  opaque

  rounds_ended(levels, settings.rounds) * playouts_per_round(settings, levels.size)
}

// The same, once the lowest level has ended the round that it's in.
spec fn Search.playouts_after_this_round(self) -> Int {
  playouts_behind(@levels, @settings) + playouts_per_round(@settings, @levels.size)
}

// The top level is at depth 1.
spec fn playouts_per_round(settings: Settings, depth: Int) -> Int {
  opaque

  settings.rounds.power(settings.levels - depth)
}

// How many rounds have ended at the depth of the last of these levels, since the search began.
spec fn rounds_ended<P: Problem>(levels: [Level<P>], rounds: Int) -> Int {
  last = levels.last() else return 0
  rounds_ended(levels[..levels.size - 1], rounds) * rounds + (rounds - last.rounds_left)
}

proof fn a_new_level_adds_nothing<P: Problem>(levels: [Level<P>], settings: Settings) {
  require 1 <= levels.size <= settings.levels
  require levels[levels.size - 1].rounds_left == settings.rounds
  claim playouts_behind(levels, settings) == playouts_behind(levels[..levels.size - 1], settings)
}

proof fn a_round_adds_its_playouts<P: Problem>(
  before: [Level<P>],
  after: [Level<P>],
  settings: Settings,
) {
  spec last = before.size - 1

  require after.size == before.size >= 1, identical(after[..last], before[..last])
  require after[last].rounds_left == before[last].rounds_left - 1

  claim playouts_behind(after, settings)
    == playouts_behind(before, settings) + playouts_per_round(settings, before.size)
}

proof fn an_ended_level_is_one_round_above<P: Problem>(levels: [Level<P>], settings: Settings) {
  spec above = levels[..levels.size - 1]

  require 1 <= levels.size <= settings.levels, levels[levels.size - 1].rounds_left == 0

  claim playouts_behind(levels, settings)
    == playouts_behind(above, settings) + playouts_per_round(settings, above.size)
}

proof fn only_the_end_has_every_playout<P: Problem>(levels: [Level<P>], settings: Settings) {
  require 1 <= levels.size <= settings.levels
  claim if levels.size == 1 and levels[0].rounds_left == 0 {
    playouts_behind(levels, settings) == settings.total_playouts()
  }

  claim if every level in levels { level.rounds_left > 0 } {
    playouts_behind(levels, settings) < settings.total_playouts()
  }

  digits_are_in_range(levels, settings.rounds)
  power_of_sum(settings.rounds, levels.size, settings.levels - levels.size)
}

proof fn digits_are_in_range<P: Problem>(levels: [Level<P>], rounds: Int) {
  require rounds >= 1
  claim if every level in levels { level.rounds_left > 0 } {
    rounds_ended(levels, rounds) < rounds.power(levels.size)
  }
}
