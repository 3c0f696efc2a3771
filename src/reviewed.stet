// The sentences that the chief of staff has already been through by hand.
import printf
import unicode
import ./audit { Review }

// Reads a file that has one sentence on each line.
pub fn parse(text: Str) -> Set<Text> {
  claim every sentence: Text {
    result.has(sentence) == any line in text.lines() { unicode.trim(line) == sentence }
  }

  Set.of(text.lines().map(line => copy unicode.trim(line)))
}

// Whether a sentence is printed in short, and left out of the exit code. An unsupported one never
// is, since it has to be seen beside its cells, which may have changed since it was reviewed.
pub fn is_excused(review: Review, by_hand: Set<Text>?) -> Bool {
  // Short of control characters, which all print alike, it takes the very same text.
  claim if result and not review.sentence.text.chars.any(c => c.is_unsafe_to_print()) {
    by_hand is some(sentences) and sentences.has(review.sentence.text)
  }

  by_hand is some(sentences)
    and review.verdict() is :unchecked
    and sentences.has(printf.replace_control_chars(review.sentence.text))
}
