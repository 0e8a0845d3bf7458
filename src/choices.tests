// Random choices that several modules' tests make.
import random

pub fn one_of<T: Copy>(edit rng: random.Rng, choices: [T]) -> T {
  rng.choice(choices) else panic("there's something to choose")
}

// Returns up to `most` of the words in `vocabulary`, each after one of `gaps`.
pub fn jumble(edit rng: random.Rng, vocabulary: Str, gaps: [Str], most: Int) -> Text {
  words = vocabulary.words().list()
  var text = ""
  for _ in 0..rng.between(0, most) { text += "{one_of(edit rng, gaps)}{one_of(edit rng, words)}" }
  text
}
