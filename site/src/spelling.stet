// People type both ه and ة at the end of a word, so every search takes each for the other.
import text_search

pub fn contains(text: Str, typed: Str) -> Bool {
  text_search.contains(with_heh(text), with_heh(typed))
}

// A data table does its own searching, so it's given the text with its words ending both ways.
pub fn both_ways(text: Str) -> Text {
  plain = text_search.fold(with_heh(text))
  letters = plain.chars.list()
  var respelled = ""
  for i, letter in letters {
    ends_a_word = letters.get(i + 1) is not some('ء'..='ي')
    respelled.push_char(if letter == 'ه' and ends_a_word { 'ة' } else { letter })
  }

  "{plain} {respelled}"
}

fn with_heh(text: Str) -> Text { text.replace("ة", "ه") }
