// Turns each line that the player types into the lines to print. It uses no ports.
part fair_play

import random
import ./cast
import ./commands { Command }
import ./finale
import ./game { Allowance, Game }
import ./host
import ./notebook
import ./pictures { Ink, rack }
import ./prose { paragraphs }
import ./strategy { advise }
import ./testimony { Question }
import ./why

pub type Phase = before_dark | questioning | over

pub type Session {
  game: Game,
  seed: Int,
  ink: Ink,
  pub readonly phase: Phase,
  was_helped: Bool = false,  // whether a hint or a why has been answered
}

pub fn Session.new(seed: Int, ink: Ink, questions_allowed: Allowance) -> Session {
  claim result.game.questions_allowed == questions_allowed
  claim result.game.questions_left == questions_allowed

  var rng = random.new(seed)
  Session { game: Game.new(edit rng, questions_allowed), seed, ink, phase: :before_dark }
}

const invitation = "[Press Enter to put out the lamps.]"

pub fn Session.opening(self) -> List<Text> {
  ["THE COLDEST HAND   (supper {@seed})", ""]
    + rack([0; 5], @ink)
    + host.welcome()
    + host.rules(@game.questions_allowed)
    + paragraphs(invitation)
}

fn Session.notes(self) -> List<Text> { [""] + notebook.notes(@game.evidence) }

fn Session.look(self) -> List<Text> {
  [""] + notebook.labeled_rack(@game.evidence, @ink) + @notes()
}

fn Session.prompt(self) -> List<Text> {
  left = @game.questions_left
  if left == 0 { return paragraphs("[No questions left. Name the dead.]") }
  paragraphs("[{left.with_noun("question", "questions")} left. Ask, or name the dead.]")
}

fn Session.ask(edit self, question: Question) -> List<Text> {
  match @game.ask(question) {
    :answered(said) => paragraphs(cast.spoken(said, @game.questions_left)) + @notes()
    :already_known(said) => {
      paragraphs("{cast.spoken(said, @game.questions_left)} (You knew that, so it costs nothing.)")
    }
    :out_of_time => paragraphs(host.out_of_time)
  }
}

fn Session.obey(edit self, command: Command) -> List<Text> {
  if command is :accuse(_) | :quit { @phase = :over }
  if command is :hint | :who_is_cleared | :why_not(_) { @was_helped = true }
  match command {
    :ask(question) => @ask(question)
    :accuse(person) => finale.tell(@game.accuse(person), @was_helped, @seed, @ink)
    :who_is_cleared => why.list_cleared(@game.evidence)
    :why_not(person) => why.explain(person, @game.evidence)
    :look => @look()
    :notes => @notes()
    :rules => host.rules(@game.questions_allowed)
    :hint => paragraphs(host.hint(advise(@game.evidence, @game.questions_left)))
    :help => host.help() + host.how_to_read()
    :quit => paragraphs(host.parting)
    :blank => []
  }
}

// Any line but "quit" puts out the lamps. It isn't obeyed, since the player has seen no evidence
// yet.
fn Session.begin(edit self, line: Str) -> List<Text> {
  command = commands.parse(line) catch _ { Command.blank }
  if command is :quit { return @obey(command) }

  @phase = :questioning

  // The evidence comes late, so that it stays in view on a short terminal.
  host.lamps_lit() + host.help() + @look() + host.how_to_read()
}

pub fn Session.respond(edit self, line: Str) -> List<Text> {
  require @phase != :over

  lines = if @phase == :before_dark {
    @begin(line)
  } else {
    @obey(commands.parse(line)) catch mistake { paragraphs(host.correction(mistake)) }
  }

  if @phase == :over { lines } else { lines + @prompt() }
}
