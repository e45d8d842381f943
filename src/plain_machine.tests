import ./builder { Builder }
import ./bytecode { cell_count }
import ./model
import ./samples

const blank: Memory = [0; cell_count]

// Runs a program that has just one routine.
fn run_routine(slips: [Slip], body: fn(edit Builder)) -> Trace {
  var code = Builder()
  main = code.routine(body)
  run(code.finish(main), blank, slips)
}

test "a read is linked to the latest write, even one that changed nothing" {
  trace = run_routine([], (edit code) => {
    code.write(:unary(1, :keep, :constant(7)))
    code.write(:unary(1, :keep, :constant(7)))
    code.write(:binary(1, :add, 1, :cell(2)))
  })

  expect trace.events[2].first_source == 1 and trace.events[2].second_source is none
  expect trace.last_write(1) == 2 and trace.last_write(2) is none
}

test "an indexed store is blamed for the cell that it hit, past the end of memory too" {
  trace = run_routine([], (edit code) => {
    code.write(:unary(9, :keep, :constant(3)))
    code.write(:store(254, 9, 9))
    code.write(:fetch(20, 254, 9))
  })

  expect trace.last_write(1) == 1 and trace.events[2].second_source == 1
  expect trace.final_value(20) == 3
}

test "a loop's test governs its body and its next test, but not what follows" {
  trace = run_routine([], (edit code) => code.repeat(0, 2, (edit _) => {}))
  expect trace.events.map(event => event.step.governor) == [none, none, 1, 1, 1, 4, 4, 4, none]
}

test "a call governs the routine that it calls" {
  var code = Builder()
  helper = code.routine((edit body) => body.write(:unary(1, :keep, :constant(7))))
  main = code.routine((edit body) => body.when(0, :below(1), (edit arm) => arm.call(helper)))
  trace = run(code.finish(main), blank, [])
  expect trace.events.map(event => event.step.governor) == [none, 0, 1, 1, none]
}

test "a slip flips one bit on one occasion" {
  trace = run_routine([Slip { address: 2, occasion: 1, bit: 4 }], (edit code) => {
    code.repeat(0, 3, (edit body) => body.write(:unary(1, :keep, :constant(1))))
  })

  stored = trace.events.filter(event => event.step.target == 1).map(event => event.step.value)
  expect stored == [1, 17, 1]
}

test "any program's trace is the one that slow backward scans give" (seed: u64) {
  samples.Sample { program, memory, slips } = samples.sample(seed)
  trace = run(program, memory, slips)
  moments = model.run(program.code, program.entry, memory, slips)
  expect trace.events.size == moments.size
  for now, event in trace.events {
    step = event.step
    var reads = List<(Int, Int)>()
    for (read, source) in [
      (step.first_cell, event.first_source),
      (step.second_cell, event.second_source),
    ] {
      cell = read else continue
      reads.push((cell, trace.value_from(cell, source)))
      expect source.map(time => Int(time)) == model.blamed_write(moments, now, cell)
    }

    expect step.address == moments[now].address and reads == moments[now].reads
    expect step.target.map(cell => (Int(cell), Int(step.value))) == moments[now].write
    expect step.governor.map(time => Int(time)) == model.governor(program.code, moments, now)
  }
}
