const clear: Instruction = :unary(9, :keep, :constant(0))
const fill: Instruction = :unary(9, :keep, :constant(255))

test "a choice jumps over the way that it doesn't take" {
  var builder = Builder()
  main = builder.routine((edit code) => {
    code.choose(1, :has_bit(2), (edit arm, holds) => arm.write(if holds { clear } else { fill }))
  })

  expect builder.finish(main).code == [:branch(:has_bit(2), 1, 3, 4), clear, :jump(4), fill, :leave]
}

test "a loop tests its counter before each pass" {
  var builder = Builder()
  helper = builder.routine((edit code) => code.write(clear))
  main = builder.routine((edit code) => code.repeat(5, 3, (edit body) => body.call(helper)))
  program = builder.finish(main)
  expect program.entry == 2
  expect program.code[2..] == [
    :unary(5, :keep, :constant(0)),
    :branch(:below(3), 5, 7, 7),
    :call(0),
    :binary(5, :add, 5, :constant(1)),
    :jump(3),
    :leave,
  ]
}
