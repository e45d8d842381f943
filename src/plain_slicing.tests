import ./builder { Builder }
import ./model
import ./plain_machine
import ./samples

test "a slice has the writes and branches that mattered, and no others" {
  var code = Builder()
  main = code.routine((edit body) => {
    body.write(:unary(1, :keep, :constant(9)))  // This is overwritten before it's read.
    body.write(:unary(1, :keep, :constant(1)))
    body.write(:unary(2, :keep, :constant(5)))
    body.write(:unary(3, :keep, :constant(6)))  // This is never read.
    body.when(1, :has_bit(0), (edit arm) => arm.write(:unary(4, :keep, :cell(2))))
  })

  trace = plain_machine.run(code.finish(main), [0; 256], [])
  expect backward_slice(trace, 5) == [false, true, true, false, true, true]
  expect backward_slice(trace, 0) == [true]
}

test "any slice is the one that a search by slow scans finds" (seed: u64, position: u16) {
  samples.Sample { program, memory, slips } = samples.sample(seed)
  moments = model.run(program.code, program.entry, memory, slips)
  origin = moments.size - 1 - position % moments.size
  var expected = List.filled(origin + 1, false), waiting: List<Int> = [origin]
  while waiting.pop() is some(now) {
    if expected[now] { continue }
    expected[now] = true
    waiting.extend(
      moments[now].reads.filter_map(((cell, _)) => model.blamed_write(moments, now, cell))
    )
    if model.governor(program.code, moments, now) is some(time) { waiting.push(time) }
  }

  expect backward_slice(plain_machine.run(program, memory, slips), Time(origin)) == expected
}
