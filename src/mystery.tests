import ./model

test "every case has one victim, and the detective finds the planted act" (
  number: u64,
  level: Level,
) {
  mystery = deal(number, level, 2_000)
  expect casualties(mystery.evening) == [mystery.victim]

  var inquiry = Inquiry(mystery.evening, mystery.murder, level.questions)
  remarks = detective.investigate(edit inquiry, mystery.evening, mystery.cause)
  expect detective.guilty_position(remarks) is some(position)
    and inquiry.heard[position].time == mystery.act
  expect level.nearest <= inquiry.heard.size - 1 <= level.farthest
}
