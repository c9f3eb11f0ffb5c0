// The search itself.
//
// A level runs a number of rounds. In each one it has the level below search from a copy of its
// weights, keeps the best of what comes back, and nudges its own weights toward its leader. Below
// the lowest level is a single random playout.
//
// That's a recursion, but a Search keeps the levels in a list, so that it can pause.
part of rollout

type Level<P: Problem> { weights: Weights<P.Key>, leaders: Leaders<P>, rounds_left: Int }
  where rounds_left >= 0, rounds_left > 0 or not leaders.ranked.is_empty()

// Ends a round of the lowest level with this playout. If that was its last round, it ends one of
// the level above, and so on.
fn Search.record(edit self, take playout: playouts.Playout<P>) {
  spec sequence = old playout.sequence
  spec is_sound = (old self).is_valid()
    and sequence.is_comparable()
    and problems.earns(old @problem, sequence.moves, sequence.score)
    and playouts.keeps_to_shortlist(old @problem, sequence.moves, old @settings.shortlist)

  require not @is_finished()
  claim identical(@problem, old @problem) and @playouts == old @playouts + 1
  claim identical(@played, old @played + [sequence])
  claim @only_learned_at_the_bottom(old self)
  claim if is_sound { @is_valid() and @keeps_the_best_of(old self) }
  claim if is_sound { @levels[@levels.size - 1].leaders.reaches(sequence.score) }

  @playouts = @playouts.checked_add(1) else playouts.too_many_to_count()
  @played = proof_only(@played + [playout.sequence])
  while @levels.size < @settings.levels {
    invariant if is_sound { old @playouts == playouts_behind(@levels, @settings) }

    @levels.push(Level<P>.new(@levels[@levels.size - 1].weights, @settings))
    proof a_new_level_adds_nothing(@levels, @settings)
  }

  var found = Leaders<P>.new(@settings.leaders)
  found.offer(playout)
  loop {
    invariant @levels[0].rounds_left != 0
    invariant every at in old @levels.size..@levels.size {
      identical(@levels[at].weights, old @levels[@levels.size - 1].weights)
    }

    invariant every at, level in old @levels {
      if at < @levels.size { identical(@levels[at], level) }
    }

    invariant if is_sound { @has_genuine_leaders() and @levels.size <= @settings.levels }
    invariant if is_sound {
      found.is_valid() and found.are_genuine(@problem) and found.capacity == @settings.leaders
    }

    invariant if is_sound {
      found.reaches(sequence.score) and found.accounts_for(sequence)
    }

    invariant if is_sound {
      every at, level in old @levels {
        every earlier in old @played {
          if at >= @levels.size and level.leaders.accounts_for(earlier) {
            found.accounts_for(earlier)
          }
        }
      }
    }

    invariant if is_sound {
      every at, level in old @levels {
        if at >= @levels.size { found.is_no_worse_than(level.leaders) }
      }
    }

    invariant if is_sound {
      @playouts == playouts_behind(@levels, @settings) + playouts_per_round(@settings, @levels.size)
    }

    spec before = @levels
    edit lowest = @levels[@levels.size - 1]
    lowest.end_round(found, @settings)
    proof a_round_adds_its_playouts(before, @levels, @settings)
    if lowest.rounds_left > 0 or @levels.size == 1 { return }

    // Only its leaders go up. Its weights are dropped.
    proof if is_sound { an_ended_level_is_one_round_above(@levels, @settings) }
    found = @levels.remove(@levels.size - 1).leaders
  }
}

fn Level.new(take weights: Weights<P.Key>, settings: Settings) -> Level<P> {
  Level { weights, leaders: Leaders.new(settings.leaders), rounds_left: settings.rounds }
}

fn Level.end_round(edit self, take found: Leaders<P>, settings: Settings) {
  require @rounds_left > 0 and not found.ranked.is_empty()
  claim is_learned(@weights, old @weights, @leaders, settings)

  @leaders.merge(found)
  learn(edit @weights, @leaders, settings)
  @rounds_left -= 1
}
