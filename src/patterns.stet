// A pattern matches a whole text. `*` stands for any run of characters without a space, or none,
// and other characters stand for themselves.
import glob

// No star takes in a space, so each word of a pattern has to match one word of the text.
pub type Pattern { pub readonly text: Text, literal_size: Int, wildcards: List<Text> }

pub fn Pattern.new(text: Str) -> Pattern {
  claim result.text == text

  Pattern {
    text,
    literal_size: text.size - text.count("*"),
    wildcards: text.split(' ').map(word => wildcard_for(word)),
  }
}

// This takes time in proportion to the text, however long the pattern is.
pub fn Pattern.matches(self, text: Str) -> Bool {
  if text.size < @literal_size { return false }
  var words = text.split(' ')
  for wildcard in @wildcards {
    word = words.next() else return false
    if not glob.matches_wildcard(wildcard, word) { return false }
  }

  words.next() is none
}

// Escapes what only glob gives a meaning to, and makes one star of each run.
fn wildcard_for(word: Str) -> Text {
  var wildcard = ""
  for character in word.chars {
    if character == '*' and wildcard.ends_with("*") { continue }
    if character is '?' | '\\' { wildcard.push('\\') }
    wildcard.push_char(character)
  }

  wildcard
}
