import ./events { Time }

test "the most interesting trails are the first of a stable sort" (interests: List<u8>) {
  found = List.filled_by(interests.size, i => Trail {
    thing: 0,
    bit: 0,
    act: Time(i),
    act_bit: 0,
    interest: interests[i] % 4,
  })

  expect most_interesting(found) == found.sorted_by(trail => -trail.interest).first_items(4)
}
