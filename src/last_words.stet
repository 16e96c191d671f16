// How each person takes the news.
import ./night { Person }

pub const farewells_each = 3

// What someone living says when the spoon melts in their palm.
pub table retort(person: Person) -> Str {
  :you    => "You are alive. You had been so ready not to be that it is almost a snub."
  :ashby  => "\"Better people than you have been disappointed,\" says Mrs Ashby."
  :crewe  => "\"Not this tide,\" says the Captain, but he is slow to look up."
  :fenn   => "\"Merely tired,\" says Dr Fenn. \"It's a common misdiagnosis.\""
  :lovell => "\"Oh, thank God,\" says Miss Lovell, and then, to the table, \"Sorry.\""
  :orme   => "\"I'm so sorry,\" says Mr Orme. \"People often think so.\""
}

pub fn farewells(person: Person) -> [Str; farewells_each] {
  match person {
    :you => [
      """
        You wait for your heart to pound, and it is the waiting that convinces you. The causeway,
        then. You remember the water over the road, and thinking that you could just get across.
        You remember being pleased that you had arrived so dry.

        "I hope I haven't kept everyone," you say. Mrs Ashby moves the candle a little nearer to
        you, though it can do no good.
        """,
      """
        There was a moment on the stairs when you stopped to get your breath, and then found that
        you could go on quite easily without it. You had thought, how well I feel tonight.

        "I was enjoying myself," you say. "I know," says Madame Lecoq. "That is generally why."
        """,
      """
        You lean close to look at it, and the bright bowl doesn't mist. In it is the whole room,
        small and upside down: the lamps, the pears, five guests, and a chair pushed back.

        "Go on without me," you say, and it is some time before anyone has the heart to.
        """,
    ]
    :ashby => [
      """
        "It will have been in the carriage," she says. "I thought the road had improved." She turns
        the spoon over and looks for the hallmark, from habit.

        "Eleven years I have been saving things up to tell Edmund. And now I can only think of the
        one about the gutters."
        """,
      """
        "Nonsense," she says, and waits, and the spoon goes on being a spoon. "Well. I did wonder
        why my hip had forgiven me."

        She folds her napkin in four. "Somebody must go round for the cat. He won't thank you. Go
        anyway."
        """,
      """
        She considers it for a long time. "I came down to supper because I didn't care to be alone
        in that bedroom," she says, "with whoever it was in the bed."

        Then, more quietly than you have ever heard her: "She looked so small. Did I always?"
        """,
    ]
    :crewe => [
      """
        "I brought her in, though," he says. "Forty passengers, and that sea. I remember them all
        going up the steps." You notice now that the carpet under his chair is dark, and has been
        for some time.

        "I counted them twice. It never crossed my mind to count myself."
        """,
      """
        He holds it dead level, as he would a compass. "Slack water," he says. "I felt it at about
        the soup. I took it for the tide."

        He looks toward the black window. "Thirty years I've taken people over. I wonder what sort
        of boat the other fellow has."
        """,
      """
        He takes out his watch with his free hand, and finds that it has stopped at ten past four.
        He doesn't wind it.

        "My wife puts a lamp on the landing," he says. "Let her have tonight. Tell her in the
        morning, when she'd be putting it out in any case."
        """,
    ]
    :fenn => [
      """
        She lays two fingers on her own wrist and gives it the full minute, by the clock. "Since
        Tuesday, I should say. I sat down on the Hallams' stairs, after the twins."

        She almost smiles. "Both lived, you know. Put that first, when you write it up."
        """,
      """
        "Pallor," she says. "Cold extremities. No appetite. I'd have seen it across a street in
        anybody else."

        Far off in the village a night bell is ringing. She has half risen before she understands,
        and she sits down again slowly, like someone getting into a bath. "Oh," she says. "It isn't
        for me."
        """,
      """
        "I have told so many people that it wouldn't hurt," she says, "and I never had the least
        evidence."

        She tilts the spoon to the lamp, and something in her face is let off at last. "Well, there.
        I wasn't lying."
        """,
    ]
    :lovell => [
      """
        "But I've a fitting on Thursday," she says. Nobody answers. She looks down at the little
        green thread of pondweed on her sleeve, which she has been brushing off all evening.

        "It held for everyone else," she says. "It was such a lovely morning, and I went out a bit
        farther to wave."
        """,
      """
        "I thought the fever had broken," she says. "I got up and dressed, and nobody stopped me.
        Mother was crying so hard, I supposed it was relief."

        She works the ring off and sets it by her plate. "Tell Tom he may mind for a year. Then he's
        to stop."
        """,
      """
        She breathes on it, to be fair to everybody, and then tries again. "How stupid," she says.
        "I was saving my pear."

        She looks round at you all. "Would you talk for a bit? Not about me. Just as you were
        before, so that I can slip out while it's still going on."
        """,
    ]
    :orme => [
      """
        "Ah," he says. "There has been a note in my left ear since I was nine. A shade under B flat.
        It stopped this afternoon, and I thought I had finally got the piano right."

        He listens. "So that's what everybody meant by quiet."
        """,
      """
        "I do beg your pardon," he says. "And at table." He looks about for somewhere to put the
        spoon where it won't be a trouble to anyone.

        "I hadn't done the top octave. Nobody ever plays up there. But I should like it known that I
        was going to."
        """,
      """
        He nods for some time. "I did think it odd to be asked to stay," he says. "Twenty-six years
        I've been coming by the side door."

        In the shut drawing room, one string sounds by itself, dead true. "It was a very nice
        supper," he says. "I wouldn't have missed it."
        """,
    ]
  }
}
