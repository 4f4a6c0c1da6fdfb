// Syllables for a crier who has none to read.
import random
import ./graph { Graph }
import ./syllables { Syllables }

pub type Percent = Int where 0 <= it <= 100, "has to be from 0 to 100"

const consonants = "bdgkpmnlrstfvzh"
const vowels = "aoieu"

pub fn ring(count: Size) -> Syllables {
  Syllables { names: List.filled_by(count, name), graph: Graph.ring(count) }
}

// Any two of the syllables sound alike with the given chance.
pub fn at_random(count: Size, chance: Percent, seed: Int) -> Syllables {
  claim result.names.size == count

  var graph = Graph.new(count), rng = random.new(seed)
  for a in 0..count {
    for b in 0..a {
      if rng.below(100) < chance { graph.confuse(a, b) }
    }
  }

  Syllables { names: List.filled_by(count, name), graph }
}

// When the consonants and vowels run out, they're used again in another tone, as in ba2.
fn name(syllable: Size) -> Text {
  consonant = Char(consonants[syllable % consonants.size])
  vowel = Char(vowels[syllable / consonants.size % vowels.size])
  tone = 1 + syllable / (consonants.size * vowels.size)
  if tone == 1 { "{consonant}{vowel}" } else { "{consonant}{vowel}{tone}" }
}
