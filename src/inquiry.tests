import random
import ./cast
import ./household { Household }
import ./plain_slicing

// An evening that ends with the maid copying a thing to the shelf, and the time of that write.
fn quiet_evening() -> (Evening, Time) {
  var rng = random.new(1)
  var household = Household(edit rng, 2_000)
  household.add_last_errand(
    :maid,
    (edit code) => code.write(:unary(cast.shelf, :keep, :cell(0x20))),
  )
  evening = Evening(household, [])
  last = evening.journal.last_write(cast.shelf) else panic("the errand writes it")
  (evening, last)
}

test "only news costs a question, and a hint costs one too" {
  (evening, start) = quiet_evening()
  var inquiry = Inquiry(evening, start, 2)
  expect inquiry.ask(evening, 0, :second) == :no_such_lead
  expect inquiry.ask(evening, 0, :first) == :told(1) and inquiry.heard[1].target == 0x20
  expect inquiry.ask(evening, 0, :first) == :told_before(1) and inquiry.questions_left() == 1
  expect inquiry.pay_for_hint() and not inquiry.pay_for_hint()
  expect inquiry.ask(evening, 0, :why) == :out_of_questions
  expect inquiry.ask(evening, 0, :first) == :told_before(1)
}

test "no line of questioning leaves the slice" (questions: List<(u8, Lead)>) {
  (evening, start) = quiet_evening()
  slice = plain_slicing.backward_slice(evening.journal.unfolded(), start)
  var inquiry = Inquiry(evening, start, 10)
  for (position, lead) in questions {
    _ = inquiry.ask(evening, position % inquiry.heard.size, lead)
  }

  expect inquiry.heard.size <= 11 and inquiry.heard.all(told => slice[told.time])
}
