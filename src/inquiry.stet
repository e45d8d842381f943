// The questioning: what has been heard so far, and how many questions are left.
import ./evening { Evening, Testimony }
import ./events { Lead, Time }
import ./semantics { Run }

pub type Inquiry {
  pub readonly heard: List<Testimony>,  // The first is free.
  pub readonly allowed: Size,
  pub readonly hints: Size,
}
  claim @heard.size >= 1 and @heard.size - 1 + @hints <= @allowed

  // Nobody pays to hear the same thing twice.
  claim every i in 0..@heard.size {
    every j in 0..i { @heard[j].time != @heard[i].time }
  }

// Whether all that has been heard is true, and is no more links from where the inquiry began than
// the questions that were asked for it.
pub spec fn Inquiry.follows(self, run: Run, start: Time) -> Bool {
  @heard[0].time == start and every asked, told in @heard {
    told.is_true_of(run) and run.leads_back(start, told.time, asked)
  }
}

// A position is an index into `heard`.
pub type Answer =
  | told(position: Size)
  | told_before(position: Size)
  | no_such_lead
  | out_of_questions

pub fn Inquiry.new(evening: Evening, start: Time, allowed: Size) -> Inquiry {
  require start < evening.journal.size
  claim result.heard == [evening.testimony(start)] and result.questions_left() == allowed
  claim result.allowed == allowed and result.follows(evening.journal.truth(), start)

  Inquiry { heard: [evening.testimony(start)], allowed, hints: 0 }
}

pub fn Inquiry.questions_left(self) -> Int { @allowed - (@heard.size - 1) - @hints }

// Follows one lead of a testimony that has already been heard.
pub fn Inquiry.ask(edit self, evening: Evening, position: Size, lead: Lead) -> Answer {
  require position < @heard.size
  spec link = (old @heard)[position].link(lead)
  spec truth = evening.journal.truth()
  spec start = (old @heard)[0].time

  // A question reveals the one step that was asked about.
  claim if result is :told(at) {
    link is some(time)
      and @heard == old @heard + [evening.testimony(time)]
      and at == old @heard.size
  }

  claim if result is :told_before(at) { at < @heard.size and link == @heard[at].time }
  claim (result is :no_such_lead) == (link is none)

  // Only news costs a question, and it's only refused when they're all gone.
  claim if result is :told(_) {
    @questions_left() == (old self).questions_left() - 1
  } else {
    self == old self
  }

  claim if result is :out_of_questions {
    @questions_left() == 0 and not @heard.any(told => link == told.time)
  }

  // It never leaves the slice, or raises the limit.
  claim @allowed == old @allowed and if (old self).follows(truth, start) { @follows(truth, start) }

  time = @heard[position].link(lead) else return :no_such_lead
  if @heard.find_where(told => told.time == time) is some(at) { return :told_before(at) }
  if @questions_left() == 0 { return :out_of_questions }
  proof if @follows(truth, start) {
    truth.follows_chain(start, @heard[position].time, position, @heard.size - 1)
    prove truth.leads_back(start, time, @heard.size)
  }

  @heard.push(evening.testimony(time))
  :told(@heard.size - 1)
}

// A hint costs a question. Returns false if there's none left.
pub fn Inquiry.pay_for_hint(edit self) -> Bool {
  claim result == ((old self).questions_left() > 0)
  claim @allowed == old @allowed
  claim @heard == old @heard and @questions_left() == (old self).questions_left() - Int(result)

  if @questions_left() == 0 { return false }
  @hints += 1
  true
}
