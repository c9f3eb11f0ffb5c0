// The search itself.
//
// A level runs a number of rounds. In each one it has the level below search from a copy of its
// weights, keeps the best of what comes back, and nudges its own weights toward its leader. Below
// the lowest level is a single random playout.
//
// That's a recursion, but a Search keeps the levels in a list, so that it can pause.
part of rollout

type Level<P: Problem> { weights: Weights<P.Key>, leaders: Leaders<P>, rounds_left: Int }
  where rounds_left >= 0, rounds_left > 0 or not leaders.ranked.is_empty()

fn Level.new(take weights: Weights<P.Key>, settings: Settings) -> Level<P> {
  Level.with_leaders(weights, Leaders.new(settings.leaders), settings)
}

// Use this, and don't put leaders into a level afterward. Only claims could prove the `where` after
// such an edit, so a user's release would have to prove them for its own types, and might fail.
fn Level.with_leaders(
  take weights: Weights<P.Key>,
  take leaders: Leaders<P>,
  settings: Settings,
) -> Level<P> {
  Level { weights, leaders, rounds_left: settings.rounds }
}

// Keeps the best of what a round found, and learns from the leaders that the level then has.
fn Level.end_round(edit self, take found: Leaders<P>, settings: Settings) {
  spec can_merge = (old @leaders).is_valid()
    and (old found).is_valid()
    and (old found).capacity == old @leaders.capacity

  require @rounds_left > 0 and not found.ranked.is_empty()
  claim is_learned(@weights, old @weights, @leaders, settings)
  claim if can_merge {
    stands_for(@leaders, old @leaders) and stands_for(@leaders, old found)
  }

  @leaders.merge(found)
  learn(edit @weights, @leaders, settings)
  @rounds_left -= 1
}

// Counts a playout, and has the levels learn from it.
fn Search.record(edit self, take playout: playouts.Playout<P>) {
  spec sequence = old playout.sequence
  spec search_and_playout_are_valid = (old self).is_valid() and (old self).could_play(sequence)

  require not @is_finished()
  claim identical(@problem, old @problem) and @playouts == old @playouts + 1
  claim identical(@played, old @played + [sequence])
  claim @only_learned_at_the_bottom(old self)
  claim if search_and_playout_are_valid { @is_valid() and @keeps_the_best_of(old self) }
  claim if search_and_playout_are_valid {
    @levels[@levels.size - 1].leaders.reaches(sequence.score)
  }

  @begin_levels()
  spec begun = self
  @playouts = @playouts.checked_add(1) else playouts.too_many_to_count()
  @played = proof_only(@played + [playout.sequence])
  var found = Leaders<P>.new(@settings.leaders)
  found.offer(playout)
  spec offered = found
  @end_rounds(found)

  // Our own problems can do without this, but some in test/programs/ can't.
  proof if search_and_playout_are_valid { recording_keeps_it_valid(begun, sequence, offered, self) }
}

// Begins each level that isn't under way, from a copy of the weights of the one above.
fn Search.begin_levels(edit self) {
  require not @is_finished()
  claim not @is_finished() and @only_changed_levels(old self)
  claim @only_began_levels(old self) and @levels.size >= @settings.levels
  claim if (old self).is_valid() { @is_valid() }

  while @levels.size < @settings.levels {
    // A level that has ended no rounds doesn't change the count.
    invariant if (old self).is_valid() { @has_counted_playouts() }

    @levels.push(Level<P>.new(@levels[@levels.size - 1].weights, @settings))
    proof a_new_level_adds_nothing(@levels, @settings)
  }
}

// Ends a round of the lowest level with what was found below it. If that was its last round, its
// own leaders end one of the level above, and so on.
fn Search.end_rounds(edit self, take found: Leaders<P>) {
  spec leaders_are_genuine = (old self).has_genuine_leaders() and (old self).could_hold(old found)
  spec levels_fit = old @levels.size <= old @settings.levels
  spec total = (old self).playouts_after_this_round()

  require not @is_finished() and not found.ranked.is_empty()
  claim @only_changed_levels(old self) and @levels.size <= old @levels.size
  claim @only_learned_at_the_bottom(old self)
  claim if levels_fit { playouts_behind(@levels, @settings) == total }
  claim if leaders_are_genuine { @has_genuine_leaders() and @took_in(old @levels, old found) }

  proof leaders_stand_for_themselves<P>()
  loop {
    invariant not @is_finished() and @only_dropped_levels(old self)

    // A level's last round ends on the same playout as a round of the level above.
    invariant if levels_fit { @playouts_after_this_round() == total }
    invariant if leaders_are_genuine {
      @could_hold(found) and @carries(found, old @levels, old found)
    }

    spec (before, offered) = (@levels, found)
    edit lowest = @levels[@levels.size - 1]
    lowest.end_round(found, @settings)
    proof if leaders_are_genuine { standing_for_passes_up(lowest.leaders, offered) }
    proof a_round_adds_its_playouts(before, @levels, @settings)
    if lowest.rounds_left > 0 or @levels.size == 1 { return }

    // Only its leaders go up. Its weights are dropped.
    proof if levels_fit { an_ended_level_is_one_round_above(@levels, @settings) }
    found = @levels.remove(@levels.size - 1).leaders
  }
}
