// Looks ahead across labels, so that none takes a sound that would leave the verse with fewer.
// This is a matching between labels and sounds. Unlike the one between lines and words, it may
// leave some labels out, and it's mended as each label chooses, since a form can have thousands.

// Equal numbers are the same rhyme sound.
pub type Sound = Int

// A label is a position in `options`.
pub type Scheme {
  pub readonly options: List<List<Sound>>,  // The sounds that each label can still have.
  pub readonly holders: Map<Sound, Size>,   // Each sound to come, and a label that will supply it.
}

// Plans for as many sounds as there can be.
pub fn Scheme.new(take options: List<List<Sound>>) -> Scheme {
  var holders = Map<Sound, Size>()
  for _ in 0..options.size {
    slack = find_slack(options, holders)
    if not add_a_sound(options, edit holders, slack) { break }
  }

  Scheme { options, holders }
}

// A label's chance to choose its sound.
pub type Turn {
  pub readonly label: Size,
  pub readonly sounds: List<Sound>,  // Those of its options that cost the verse no sound.
  slack: Slack?,                     // This is none if the other labels supply all the sounds.
}

// Takes a label out of the scheme until `end_turn` says what it chose.
pub fn Scheme.begin_turn(edit self, label: Size) -> Turn {
  sounds = replace(edit @options[label], [])
  held = find_held(@holders, label) else return Turn { label, sounds, slack: none }
  @holders.swap_remove(held)
  slack = find_slack(@options, @holders)
  if add_a_sound(@options, edit @holders, slack) { return Turn { label, sounds, slack: none } }
  Turn { label, sounds: sounds.filter(sound => not slack.needed.has(sound)), slack }
}

pub fn Scheme.end_turn(edit self, turn: Turn, sound: Sound) {
  @options[turn.label] = [sound]
  if turn.slack is some(slack) { hand_over(edit @holders, slack.moves, sound, turn.label) }
}

fn find_held(holders: Map<Sound, Size>, label: Size) -> Sound? {
  for sound, holder in holders {
    if holder == label { return sound }
  }

  none
}

// The sounds that are held, sorted into those that their holders can give up and the rest.
data Slack {
  moves: List<Move>,  // Each leads to a sound that has no holder, or that an earlier move leaves.
  needed: Set<Sound>,
}

data Move { from: Sound, to: Sound }

// A sound isn't needed if its holder can move to one that isn't, which may free another in turn.
fn find_slack(options: [List<Sound>], holders: Map<Sound, Size>) -> Slack {
  var moves = List<Move>(), needed = Set.of(holders.keys())
  loop {
    decreases needed.size

    count = needed.size
    for from, label in holders {
      if not needed.has(from) { continue }
      to = options[label].first_where(sound => not needed.has(sound)) else continue
      moves.push(Move { from, to })
      needed.swap_remove(from)
    }

    if needed.size == count { return Slack { moves, needed } }
  }
}

// Finds a sound for one more label, if that can be done.
fn add_a_sound(options: [List<Sound>], edit holders: Map<Sound, Size>, slack: Slack) -> Bool {
  supplied = Set.of(holders.values())
  for label, sounds in options {
    if supplied.has(label) { continue }
    spare = sounds.first_where(sound => not slack.needed.has(sound)) else continue
    hand_over(edit holders, slack.moves, spare, label)
    return true
  }

  false
}

// Gives a label a sound that isn't needed. Any holder moves to another sound, and so on.
fn hand_over(edit holders: Map<Sound, Size>, moves: [Move], sound: Sound, label: Size) {
  var wanted = sound, mover = label
  for _, move in reverse moves {
    if move.from != wanted { continue }
    mover = replace(edit holders[wanted], mover)
    wanted = move.to
  }

  holders[wanted] = mover
}
