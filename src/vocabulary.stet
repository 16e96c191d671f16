// The words that the host knows, and what each one means. Each is listed once, in lowercase, and
// listing it anywhere here makes it known. How they fit together is in commands.stet.
import ./identity { is_shown_for }
import ./night { Person, Spoon }
import ./testimony { Question }

// Who the word names, with no other word beside it.
pub fn person_called(word: Str) -> Person? {
  match word {
    "me" | "myself" | "you" => :you
    "captain" => :crewe
    "doctor" | "dr" => :fenn
    else => Person.from_name(word)
  }
}

// Unlike "Captain" and "Dr", these titles aren't enough to name their guest: "mr" is one key from
// "me".
table owner_of_courtesy_title(word: Str) -> Person? {
  "mr"   => :orme
  "mrs"  => :ashby
  "miss" => :lovell
  else   => none
}

// Who the word points to, even if it isn't enough to name them.
pub fn person_mentioned(word: Str) -> Person? {
  claim person_called(word) is none or result == person_called(word)
  claim every guest: Person {
    if is_shown_for(word, guest) { result == guest }
  }

  owner_of_courtesy_title(word) else person_called(word)
}

// Whether the word may stand beside a name, as in "the Captain" or "Mr Orme", but is no name
// itself.
pub fn goes_with_a_name(word: Str) -> Bool {
  word == "the" or owner_of_courtesy_title(word) is not none
}

pub type Topic = hands | spoon(Spoon)

pub fn Topic.put_to(self, witness: Person) -> Question {
  match self {
    :hands => :hands(witness)
    :spoon(spoon) => :spoon(witness, spoon)
  }
}

pub fn is_gloves_or_tea(word: Str) -> Bool { word is "glove" | "gloves" | "tea" | "teacup" | "cup" }

pub fn topic_called(word: Str) -> Topic? {
  if is_gloves_or_tea(word) { return :hands }
  match word {
    "hand" | "hands" | "held" | "holding" => :hands
    "purple" => :spoon(:violet)
    else => :spoon(try Spoon.from_name(word))
  }
}

// The small words below name no person and no topic. A word that isn't known could be a misspelled
// guest or topic, so it's never skipped. Add none that a slip could make of one, such as "re", or
// "as" beside "by".

// These may mean a spoon, without saying which.
pub const spoon_words =
  word_list("spoon spoons ribbon one first next last other it them this that these those thing")

// These speak of the gloves or the tea, without naming them.
pub const wearing_or_drinking_words =
  word_list("wear wearing wore worn cradle cradled cradling drink drinking drank")

pub const who_words = word_list("who whom whose")

// These only fill out a sentence. "Hold" is one of them, so that "did she hold the red spoon" has
// just one topic.
const filler_words = word_list("""
  a about after again all also am an and any anybody anyone anything are ask at be been before by
  came can come could d dead did didn do does doesn don during earlier either else end ended ever
  for from gave get give given go goes gone got had hadn handed handle handled happened has hasn
  have haven having he her hers herself him himself his hold how i if in is isn its just kindly knew
  know knows m much my not now of off on once or own pass passed passes passing please put question
  reach reached really recall recalls receive received regarding remember remembers route s said saw
  say see seen sent she sir so somebody someone something start started t take taken tell the their
  then there they time to tonight too took touch touched us use used ve was wasn went were weren
  what when where whether which while why will with would your yours yourself
  """)

pub const small_words = Set.of(filler_words + spoon_words + wearing_or_drinking_words + who_words)

fn word_list(words: Str) -> List<Text> { words.words().map(word => "{word}") }

fn is_punctuation(word: Str) -> Bool { word is "-" | "--" | "–" | "—" | "&" | "/" }

pub fn is_known(word: Str) -> Bool {
  person_mentioned(word) is not none
    or topic_called(word) is not none
    or small_words.has(word)
    or is_punctuation(word)
}
