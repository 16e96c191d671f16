import ./commands
import ./testimony { all_questions }

test "each kind of answer is put into words" {
  expect spoken(:handled(:fenn, :red, :passed(:ashby, :you)), 0)
    == "Dr Fenn opens her eyes. She was only resting them. "
      + "\"I had the red spoon from Mrs Ashby, and passed it to you.\""
  expect passing_words("blue", :started(:orme))
    == "I had the blue spoon first, and passed it to Mr Orme."
  expect passing_words("blue", :ended(:crewe)) == "I had the blue spoon last, from Captain Crewe."
  expect passing_words("blue", :never_had_it) == "The blue spoon never came to me."
  expect holding_words(:teacup(:green))
    == "I cradled the teacup, just before I took the green spoon."
}

test "lists read as English" {
  expect listed(["a"], "or") == "a"
  expect listed(["a", "b"], "or") == "a or b"
  expect listed(["a", "b", "c"], "and") == "a, b and c"
}

test "any question that's recommended can be typed as it's worded" {
  question = each(all_questions())
  expect commands.parse("ask {about(question)}") == :ask(question)
}
