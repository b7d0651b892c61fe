// Why the moves make room for a label, and why a scheme that can't make room has the most sounds.

part of schemes

spec fn is_holder(holders: Map<Sound, Size>, label: Int) -> Bool {
  any _, holder in holders { holder == label }
}

spec fn is_slack(options: [List<Sound>], holders: Map<Sound, Size>, slack: Slack) -> Bool {
  can_move(options, holders, slack.moves, slack.moves.size) and every sound: Sound {
    slack.needed.has(sound) == not is_free_after(holders, slack.moves, slack.moves.size, sound)
  }
}

// Each of the first `count` moves is of a different holder, to an option that's free by then.
spec fn can_move(
  options: [List<Sound>],
  holders: Map<Sound, Size>,
  moves: [Move],
  count: Int,
) -> Bool {
  count <= moves.size and moves.all_distinct(move => move.from) and every i in 0..count {
    holders.get(moves[i].from) is some(label)
      and label < options.size
      and options[label].has(moves[i].to)
      and is_free_after(holders, moves, i, moves[i].to)
  }
}

spec fn is_free_after(holders: Map<Sound, Size>, moves: [Move], count: Int, sound: Sound) -> Bool {
  not holders.has(sound) or (count <= moves.size and any i in 0..count { moves[i].from == sound })
}

// The label holds nothing and can have the sound, which the first `count` moves would free.
spec fn can_hand_over(
  options: [List<Sound>],
  holders: Map<Sound, Size>,
  moves: [Move],
  count: Int,
  sound: Sound,
  label: Size,
) -> Bool {
  is_matching(options, holders)
    and can_move(options, holders, moves, count)
    and is_free_after(holders, moves, count, sound)
    and label < options.size
    and options[label].has(sound)
    and not is_holder(holders, label)
}

// The holder of a needed sound can only move to other needed sounds.
spec fn is_stuck(options: [List<Sound>], holders: Map<Sound, Size>, needed: Set<Sound>) -> Bool {
  every sound, label in holders {
    if needed.has(sound) {
      label < options.size and are_all_needed(options[label], needed)
    }
  }
}

spec fn are_all_needed(sounds: [Sound], needed: Set<Sound>) -> Bool {
  every sound in sounds { needed.has(sound) }
}

// In any pairing, a label either has a needed sound, or is the holder of one that isn't needed. So
// each pair accounts for a different sound that's held.
proof fn stuck_matching_is_largest(
  options: [List<Sound>],
  holders: Map<Sound, Size>,
  needed: Set<Sound>,
) {
  require is_stuck(options, holders, needed), every sound in needed { holders.has(sound) }
  require every label, sounds in options {
    is_holder(holders, label) or are_all_needed(sounds, needed)
  }

  claim has_at_most(options, holders.size)

  prove every pairing: Pairing {
    if is_pairing(options, pairing) { pairing.labels.size <= holders.size }
  } by {
    held = range_list(0, pairing.labels.size).map(i => if needed.has(pairing.sounds[i]) {
      pairing.sounds[i]
    } else {
      sound_held_by(holders, pairing.labels[i])
    })

    // The two kinds can't meet, and within each kind the pairs differ.
    prove every i, sound in held {
      holders.has(sound)
        and if needed.has(sound) {
          sound == pairing.sounds[i]
        } else {
          holders[sound] == pairing.labels[i]
        }
    }

    pigeonhole(held, sound => sound, holders.keys())
  }
}

spec fn sound_held_by(holders: Map<Sound, Size>, label: Int) -> Sound {
  claim if is_holder(holders, label) { holders.has(result) and holders[result] == label }

  holders.keys().first_where(sound => holders[sound] == label) else 0
}

proof fn has_a_sound_each_at_most(options: [List<Sound>]) {
  claim has_at_most(options, options.size)

  prove every pairing: Pairing {
    if is_pairing(options, pairing) { pairing.labels.size <= options.size }
  } by {
    pigeonhole_in_range(pairing.labels, label => label, 0, options.size)
  }
}
