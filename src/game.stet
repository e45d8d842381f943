// A game in progress. It takes the player's lines and returns the replies, and uses no ports. Only
// the one-line replies are worded here.
import ./cast { Suspect }
import ./commands { Change, Command, Supposition }
import ./detective
import ./events { Lead, Time }
import ./help
import ./inquiry { Inquiry }
import ./listing
import ./mystery { Mystery, Verdict }
import ./reconstruction { Reconstructions }
import ./story
import ./wording

pub type Game {
  mystery: Mystery,
  pub readonly inquiry: Inquiry,
  reconstructions: Reconstructions,
  shown: Size = 0,       // the position of the testimony that was shown last
  hinted: Size? = none,  // the position of the testimony that the last hint was about
  pub readonly is_over: Bool = false,
}
  // The player hears only true testimony from the victim's slice, within the case's limit.
  claim @inquiry.allowed == @mystery.questions and @shown < @inquiry.heard.size
  claim @inquiry.follows(@mystery.crime.truth(), @mystery.crime.murder)

  // No reconstruction lies.
  claim @reconstructions.are_true_of(@mystery.crime.truth())

  // Nothing changes the case, gives a question back, or costs more than one.
  claim every method {
    @mystery == old @mystery
      and 0 <= (old @inquiry).questions_left() - @inquiry.questions_left() <= 1
  }

pub fn Game.new(take mystery: Mystery) -> Game {
  claim result.mystery == mystery
    and result.inquiry.questions_left() == mystery.questions
    and not result.is_over
  claim result.reconstructions.paid.is_empty()

  inquiry = mystery.open_inquiry()
  Game { mystery, inquiry, reconstructions: Reconstructions() }
}

pub fn Game.introduction(edit self) -> Text {
  claim @shown == 0
    and result.starts_with(wording.testimony(@mystery.crime.evening, @inquiry.heard[0], 0))

  "{@show(0)}\nType a letter from the left, or why, to follow a lead. Type help for more.\n"
}

pub fn Game.prompt(self) -> Text { "({@inquiry.questions_left()} left) > " }

fn Game.show(edit self, position: Size) -> Text {
  @shown = position
  wording.testimony(@mystery.crime.evening, @inquiry.heard[position], position)
}

fn Game.position_of(self, number: Int) -> Size? {
  if 1 <= number <= @inquiry.heard.size { number - 1 } else { none }
}

fn not_heard(number: Int) -> Text { "There's no testimony {number} in your notebook.\n" }

const time_to_accuse = "You have no questions left. Read your notes, and then accuse someone.\n"

// The instruction that a question's lead points to, if there's one. Testimonies count from 1, and a
// question with no number is put to the one that was shown last.
spec fn Game.subject(self, number: Int?, lead: Lead) -> Time? {
  told = try @inquiry.heard.get((number else @shown + 1) - 1)
  told.link(lead)
}

// The instruction that a question would bring news of, if there's one.
spec fn Game.news(self, number: Int?, lead: Lead) -> Time? {
  time = try @subject(number, lead)
  if @inquiry.heard.any(other => other.time == time) { none } else { time }
}

// The position of the testimony that answers a command, if one does, whether it's new or a repeat.
spec fn Game.answer_to(self, command: Command) -> Int? {
  match command {
    :ask(number, lead) => {
      time = try @subject(number, lead)
      if @inquiry.heard.find_where(told => told.time == time) is some(at) { return at }
      if @inquiry.questions_left() > 0 { @inquiry.heard.size } else { none }
    }
    :reread(number) if 1 <= number <= @inquiry.heard.size => number - 1
    else => none
  }
}

fn Game.ask(edit self, position: Size, lead: Lead) -> Text {
  match @inquiry.ask(@mystery.crime.evening, position, lead) {
    :told(at) if @inquiry.questions_left() == 0 => "{@show(at)}\n{time_to_accuse}"
    :told(at) => @show(at)
    :told_before(at) => "You've heard this already, so it's free.\n\n{@show(at)}"
    :no_such_lead => "Testimony {position + 1} has no lead \"{wording.lead_key(lead)}\".\n"
    :out_of_questions => time_to_accuse
  }
}

// The detective reads the player's notes, and remarks on the last step of the trail that's in them.
fn Game.hint(edit self) -> Text {
  remarks = detective.review(@inquiry.heard, @mystery.crime.cause)
  last = remarks[remarks.size - 1]
  if @hinted != last.position and not @inquiry.pay_for_hint() { return time_to_accuse }
  @hinted = last.position
  story.hint(@inquiry.heard, last)
}

// The position and the byte that a command supposes, if it would change a write that has been
// heard.
spec fn Game.theory(self, command: Command) -> (Int, u8)? {
  :suppose(some(Supposition { number, change })) = command else return none
  position = (number else @shown + 1) - 1
  told = try @inquiry.heard.get(position)
  byte = match change {
    :flipped(bit) => told.value ^ (u8(1) << bit)
    :replaced(byte) => byte
  }

  if told.target is none or byte == told.value { none } else { (position, byte) }
}

fn Game.suppose(edit self, position: Size, change: Change) -> Text {
  told = @inquiry.heard[position]
  byte = change.apply(told.value)
  answer = @reconstructions.suppose(@mystery.crime.evening.journal, told, byte)
  left = @reconstructions.left()
  match answer {
    :reconstructed(outcome) => wording.reconstruction(position, byte, outcome, left)
    :seen_before(outcome) => "You've seen this already, so it's free.\n\n{wording.reconstruction(position, byte, outcome, left)}"
    :wrote_nothing => "Testimony {position + 1} wrote nothing.\n"
    :as_it_happened => "That's just what happened.\n"
    :none_left => "You have no reconstructions left.\n"
  }
}

fn Game.verdict(self, accused: Suspect) -> Verdict {
  claim (result is not :wrong) == (accused == @mystery.crime.culprit)
  claim if result is not :wrong {
    (result is :proved) == any told in @inquiry.heard { told.time == @mystery.crime.act }
  }

  if accused != @mystery.crime.culprit { return :wrong }
  if @inquiry.heard.any(told => told.time == @mystery.crime.act) { :proved } else { :lucky_guess }
}

fn Game.accuse(edit self, accused: Suspect) -> Text {
  @is_over = true
  denouement = story.denouement(@mystery.crime, @mystery.solve())
  "{story.announcement(@verdict(accused), accused)}\n{denouement}"
}

pub fn Game.respond(edit self, line: Str) -> Text {
  require not @is_over
  claim if commands.parse(line) returns none { self == old self }
  claim if commands.parse(line) returns none { wording.testimony never called }
  claim before Game.obey(_, command) { commands.parse(line) == command and not Game.obey called }
  claim if commands.parse(line) returns some(_) { Game.obey called }

  // It adds nothing to what the command does and says, so `obey`'s claims hold of the whole turn.
  claim before Game.obey(game, _) { game == old self }
  claim every Game.obey(game, _) returned reply { self == game and result == reply }

  @obey(commands.parse(line) else return "I don't follow, Inspector. Type help for a list.\n")
}

fn Game.obey(edit self, command: Command) -> Text {
  spec left = (old @inquiry).questions_left()
  require not @is_over

  // A question that would bring news is answered while any are left, with the testimony of the
  // instruction that its lead points to. No other costs anything.
  claim if command is :ask(number, lead) {
    if (old self).news(number, lead) is some(time) and left > 0 {
      @inquiry.heard == old @inquiry.heard + [@mystery.crime.evening.testimony(time)]
        and @inquiry.questions_left() == left - 1
        and @shown == old @inquiry.heard.size
        and result.starts_with(
          wording.testimony(@mystery.crime.evening, @inquiry.heard[@shown], @shown)
        )
    } else {
      @inquiry == old @inquiry
    }
  }

  // A reply shows the testimony that answers the command and no other, and that's the one to be
  // questioned next. A reply that shows none doesn't move it. Giving up shows many, but is the end.
  claim if (old self).answer_to(command) is some(position) {
    page = wording.testimony(@mystery.crime.evening, @inquiry.heard[@shown], @shown)
    @shown == position and (result.starts_with(page) or result.ends_with(page))
  } else {
    @shown == old @shown
  }

  claim if command is not :give_up {
    wording.testimony.calls.size == Int((old self).answer_to(command) is not none)
  }

  // A hint reveals no testimony, and costs a question just when it moves on from the last one.
  claim if command is :hint {
    @inquiry.heard == old @inquiry.heard
      and @inquiry.questions_left() == left - Int(@hinted != old @hinted)
  }

  claim if command is :hint and left > 0 {
    @hinted == detective.review(@inquiry.heard, @mystery.crime.cause).last()?.position
  }

  // Nothing else makes the game forget the last hint, so its repeat stays free.
  claim if command is not :hint { @hinted == old @hinted }

  // A new theory costs one of three reconstructions, and no other command does.
  spec paid = (old @reconstructions).paid
  claim if (old self).theory(command) is some((position, byte))
      and (old @reconstructions).outcome_of(@inquiry.heard[position].time, byte) is none
      and paid.size < 3 {
    @reconstructions.paid.size == paid.size + 1 and @reconstructions.paid[..paid.size] == paid
  } else {
    @reconstructions == old @reconstructions
  }

  // A theory is answered with its own reconstruction, unless that would be a fourth.
  claim if (old self).theory(command) is some((position, byte)) {
    if @reconstructions.outcome_of(@inquiry.heard[position].time, byte) is some(outcome) {
      result.ends_with(
        wording.reconstruction(position, byte, outcome, 3 - @reconstructions.paid.size)
      )
    } else {
      paid.size == 3
    }
  }

  // Supposing changes nothing real.
  claim if command is :suppose(_) {
    @inquiry == old @inquiry and @shown == old @shown and @hinted == old @hinted and not @is_over
  }

  // Only questions and hints cost a question.
  claim if command is not :ask(..) | :hint { @inquiry == old @inquiry }

  // An accusation is final, and is answered with its verdict. Only it and giving up spoil the case.
  claim @is_over == (command is :accuse(some(_)) | :give_up | :quit)
  claim if command is :accuse(some(accused)) {
    result.starts_with(story.announcement(@verdict(accused), accused))
  }

  claim if command is not :accuse(some(_)) | :give_up { story.denouement never called }

  match command {
    :ask(none, lead) => @ask(@shown, lead)
    :ask(some(number), lead) => @ask(@position_of(number) else return not_heard(number), lead)
    :reread(number) => @show(@position_of(number) else return not_heard(number))
    :suppose(some(Supposition { number: none, change })) => @suppose(@shown, change)
    :suppose(some(Supposition { number: some(number), change })) =>
      @suppose(@position_of(number) else return not_heard(number), change)
    :suppose(none) => "Try \"suppose 3 bit 7\" or \"suppose 3 left 0110 0011\".\n"
    :accuse(some(suspect)) => @accuse(suspect)
    :accuse(none) => help.name_wanted("accuse")
    :code(some(suspect)) => listing.duties(@mystery.crime.evening, suspect)
    :code(none) => help.name_wanted("code")
    :notes => wording.notebook(@mystery.crime.evening, @inquiry.heard)
      + wording.reconstruction_notes(@inquiry.heard, @reconstructions.paid)
    :hint => @hint()
    :give_up => {
      @is_over = true
      story.demonstration(@mystery)
    }
    :cast => help.cast_list()
    :help => help.guide
    :quit => {
      @is_over = true
      "The case stays open.\n"
    }
  }
}
