// Terms for the claims that no guest is mistaken for another. They go by the names on the screen,
// and not by vocabulary.stet, so that a slip in its lists can't change them too.
import ./cast
import ./night { Person }

// Whether the word is the title or the surname that the screen gives this guest.
pub spec fn is_shown_for(word: Str, guest: Person) -> Bool {
  cast.full_name(guest).lower_ascii().cut(' ') is (title, some(surname))
    and (word == title or word == surname)
}

// Whether no word is the title or the surname of a guest other than this person.
pub spec fn has_nobody_but(words: [Str], person: Person) -> Bool {
  every word in words {
    every guest: Person {
      if is_shown_for(word, guest) { guest == person }
    }
  }
}
