// The names that the player can type for one kind of thing, and what each of them means.

pub data Misread { message: Text }

// A name can be cut short. A longer form counts only in full, and at the end of an order.
pub data Term<T> { meaning: T, name: Text, longer_form: Text? = none }

pub data Vocabulary<T> {
  kind: Text,
  listed_by: Text,  // the order that shows these names
  terms: List<Term<T>>,
}

// Returns the meaning of the only name that begins with the word.
pub fn Vocabulary.look_up<T: Copy>(self, word: Str) -> T {
  match @terms.filter(term => term.name.starts_with(word)) {
    [term] => term.meaning
    [] => fail Misread { message: "There's no {@kind} called '{word}'. Try '{@listed_by}'." }
    several => fail Misread {
      message: "'{word}' could be {several.map(term => term.name[..]).join(" or ")}.",
    }
  }
}

// Returns the words before the last term, and one word for that term. Returns none if there are no
// words.
pub fn Vocabulary.split_ending(self, words: [Str]) -> ([Str], Str)? {
  for term in @terms {
    if term.longer_form is some(form) {
      ending = form.words().list()
      if words.last_items(ending.size) == ending {
        return (words[..words.size - ending.size], term.name)
      }
    }
  }

  last = try words.last()
  (words[..words.size - 1], last)
}
