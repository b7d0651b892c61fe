// The slow model of which sounds the labels may end up with. It tries every combination.

import verses { Line }
import ./lines { Sound, World, ending_of, sound_of }

pub fn labels_in_order(world: World) -> List<Text> {
  var labels = Set.of(world.form.filter_map(line => line.rhyme)).keys()
  labels.sort_with((a, b) => world.chooses_before(a, b))
  labels
}

fn possible_sounds(world: World, label: Text) -> List<Sound> {
  lines = world.lines_labeled(label)
  keys = Set.of(world.words.filter_map(word => word.rhyme_key)).keys()
  endings = world.lines_for(lines[0]).map(ending_of)
  Set.of(endings.map(sound_of)).keys().filter(sound => match sound {
    :key(key) => world.can_write(
      lines,
      barred: keys.filter(other => other != key).map(other => Sound.key(other)),
    )
    :word(_) => lines.size == 1
  })
}

// A scheme has a sound for each label, in the order that they choose. These are the ones with the
// most sounds, in which no label takes an earlier one's sound where it could have had a new one.
pub fn right_schemes(world: World) -> Set<List<Sound>> {
  labels = labels_in_order(world)
  var schemes: List<List<Sound>> = [[]]
  for label in labels {
    sounds = possible_sounds(world, label)
    schemes = schemes.flat_map(scheme => sounds.map(sound => scheme + [sound]))
  }

  most = schemes.map(scheme => Set.of(scheme).size).max()
  schemes.retain(scheme => Set.of(scheme).size == most)
  for at in 0..labels.size {
    has_new = Set.of(schemes.filter(scheme => is_new(scheme, at)).map(scheme => copy scheme[..at]))
    schemes.retain(scheme => is_new(scheme, at) or not has_new.has(scheme[..at]))
  }

  Set.of(schemes)
}

fn is_new(scheme: [Sound], at: Size) -> Bool { not scheme[..at].has(scheme[at]) }

pub fn scheme_of(world: World, verse: [Line]) -> List<Sound> {
  labels_in_order(world).map(label => sound_of(ending_of(verse[world.lines_labeled(label)[0]])))
}
