// Looks ahead across labels, so that none takes a sound that would leave the verse with fewer.
// This is a matching between labels and sounds. Unlike the one between lines and words, it may
// leave some labels out, and it's mended as each label chooses, since a form can have thousands.
// The lines with no label share out their end words by a scheme too, with spellings for its sounds.

part proofs/schemes

// Equal numbers are the same rhyme sound.
pub type Sound = Int

// A label is a position in `options`.
pub type Scheme {
  pub readonly options: List<List<Sound>>,  // The sounds that each label can still have.
  pub readonly holders: Map<Sound, Size>,   // Each sound to come, and a label that will supply it.
}
  claim is_matching(@options, @holders)

// Each sound is held by a different label, which can have it.
pub spec fn is_matching(options: [List<Sound>], holders: Map<Sound, Size>) -> Bool {
  every sound, label in holders {
    label < options.size
      and options[label].has(sound)
      and every other, other_label in holders { other == sound or other_label != label }
  }
}

// Some labels, and the sound that each of them has.
pub spec data Pairing { labels: List<Int>, sounds: List<Sound> }

// However the labels choose, they have at most `count` different sounds.
pub spec fn has_at_most(options: [List<Sound>], count: Int) -> Bool {
  opaque
  every pairing: Pairing {
    if is_pairing(options, pairing) { pairing.labels.size <= count }
  }
}

pub spec fn is_pairing(options: [List<Sound>], pairing: Pairing) -> Bool {
  pairing.labels.size == pairing.sounds.size
    and pairing.labels.all_distinct(label => label)
    and pairing.sounds.all_distinct(sound => sound)
    and every i, label in pairing.labels {
      0 <= label < options.size and options[label].has(pairing.sounds[i])
    }
}

// Plans for as many sounds as there can be.
pub fn Scheme.new(take options: List<List<Sound>>) -> Scheme {
  claim never panics
  claim result.options == old options
  claim has_at_most(result.options, result.holders.size)

  var holders = Map<Sound, Size>()
  for count in 0..options.size {
    invariant is_matching(options, holders) and holders.size == count

    slack = find_slack(options, holders)
    if not add_a_sound(options, edit holders, slack) {
      proof stuck_matching_is_largest(options, holders, slack.needed)
      return Scheme { options, holders }
    }
  }

  proof has_a_sound_each_at_most(options)
  Scheme { options, holders }
}

// A label's chance to choose its sound.
pub type Turn {
  pub readonly label: Size,
  pub readonly sounds: List<Sound>,  // Those of its options that cost the verse no sound.
  slack: Slack?,                     // This is none if the other labels supply all the sounds.
}

// Whether the scheme counts on this label for one of its sounds. If not, the turn needn't be ended.
pub fn Turn.adds_a_sound(self) -> Bool { @slack is not none }

// The label is out of the scheme, which will have `count` sounds whichever it chooses.
pub spec fn Turn.is_open(self, scheme: Scheme, count: Int) -> Bool {
  @label < scheme.options.size
    and scheme.options[@label].is_empty()
    and if @slack is some(slack) {
      scheme.holders.size + 1 == count
        and is_slack(scheme.options, scheme.holders, slack)
        and every sound in @sounds { not slack.needed.has(sound) }
    } else {
      scheme.holders.size == count
    }
}

// The label can have this sound, and still leave the scheme as many as it has.
pub spec fn Scheme.can_afford(self, label: Size, sound: Sound) -> Bool {
  opaque
  label < @options.size
    and @options[label].has(sound)
    and not has_at_most(@options.with_item_at(label, [sound]), @holders.size - 1)
}

// Takes a label out of the scheme until `end_turn` says what it chose.
pub fn Scheme.begin_turn(edit self, label: Size) -> Turn {
  proved require label < @options.size
  claim never panics
  claim result.label == label and result.is_open(self, (old @holders).size)
  claim @options == (old @options).with_item_at(label, [])
  claim every sound in result.sounds { (old @options)[label].has(sound) }
  claim every sound: Sound {
    if (old self).can_afford(label, sound) { result.sounds.has(sound) }
  }

  claim result.sounds.is_empty() == (old @options)[label].is_empty()
  claim if result.adds_a_sound() { result.sounds.size > 0 }

  sounds = replace(edit @options[label], [])
  held = find_held(@holders, label) else return Turn { label, sounds, slack: none }
  @holders.swap_remove(held)
  slack = find_slack(@options, @holders)
  if add_a_sound(@options, edit @holders, slack) { return Turn { label, sounds, slack: none } }
  prove every sound in sounds {
    if slack.needed.has(sound) {
      has_at_most((old @options).with_item_at(label, [sound]), @holders.size)
    }
  } by {
    stuck_matching_is_largest((old @options).with_item_at(label, [sound]), @holders, slack.needed)
  }

  Turn { label, sounds: sounds.filter(sound => not slack.needed.has(sound)), slack }
}

pub fn Scheme.end_turn(edit self, turn: Turn, sound: Sound) {
  proved require turn.sounds.has(sound), any count: Int { turn.is_open(self, count) }
  claim never panics
  claim turn.is_open(old self, @holders.size)
  claim @options == (old @options).with_item_at(turn.label, [sound])

  @options[turn.label] = [sound]
  if turn.slack is some(slack) {
    hand_over(proof_only(@options), edit @holders, slack.moves, sound, turn.label)
  }
}

fn find_held(holders: Map<Sound, Size>, label: Size) -> Sound? {
  claim if result is some(sound) {
    holders.get(sound) == label
  } else {
    not is_holder(holders, label)
  }

  for sound, holder in holders {
    if holder == label { return sound }
  }

  none
}

// The sounds that are held, sorted into those that their holders can give up and the rest.
data Slack {
  moves: List<Move>,  // Each leads to a sound that has no holder, or that an earlier move leaves.
  needed: Set<Sound>,
}

data Move { from: Sound, to: Sound }

// A sound isn't needed if its holder can move to one that isn't, which may free another in turn.
fn find_slack(options: [List<Sound>], holders: Map<Sound, Size>) -> Slack {
  proved require is_matching(options, holders)
  claim never panics
  claim is_slack(options, holders, result) and is_stuck(options, holders, result.needed)

  var moves = List<Move>(), needed = Set.of(holders.keys())
  loop {
    invariant is_slack(options, holders, Slack { moves, needed })
    decreases needed.size

    count = needed.size
    for from, label in holders {
      invariant is_slack(options, holders, Slack { moves, needed })
      invariant needed.size < count
        or (needed.size == count and every sound, holder in holders {
          if needed.has(sound) and not _rest.has(sound) { are_all_needed(options[holder], needed) }
        })

      if not needed.has(from) { continue }
      to = options[label].first_where(sound => not needed.has(sound)) else continue
      moves.push(Move { from, to })
      needed.swap_remove(from)
    }

    if needed.size == count { return Slack { moves, needed } }
  }
}

// Finds a sound for one more label, if that can be done.
fn add_a_sound(options: [List<Sound>], edit holders: Map<Sound, Size>, slack: Slack) -> Bool {
  proved require is_matching(options, holders), is_slack(options, holders, slack)
  claim never panics
  claim if result {
    is_matching(options, holders) and holders.size == (old holders).size + 1
  } else {
    identical(holders, old holders) and every label, sounds in options {
      is_holder(holders, label) or are_all_needed(sounds, slack.needed)
    }
  }

  supplied = Set.of(holders.values())
  for label, sounds in options {
    if supplied.has(label) { continue }
    spare = sounds.first_where(sound => not slack.needed.has(sound)) else continue
    hand_over(proof_only(options), edit holders, slack.moves, spare, label)
    return true
  }

  false
}

// Gives a label a sound that isn't needed. Any holder moves to another sound, and so on.
fn hand_over(
  options: ProofOnly<List<List<Sound>>>,
  edit holders: Map<Sound, Size>,
  moves: [Move],
  sound: Sound,
  label: Size,
) {
  proved require can_hand_over(options, holders, moves, moves.size, sound, label)
  claim never panics
  claim is_matching(options, holders) and holders.size == (old holders).size + 1

  var wanted = sound, mover = label
  for left, move in reverse moves {
    invariant can_hand_over(options, holders, moves, left, wanted, mover)
    invariant holders.size == (old holders).size

    if move.from != wanted { continue }
    mover = replace(edit holders[wanted], mover)
    wanted = move.to
  }

  holders[wanted] = mover
}
