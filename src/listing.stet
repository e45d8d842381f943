// Lists a suspect's bytecode. It's what they were meant to do, so it never gives away a slip.
import ./bytecode { Address, Binary, Cell, Instruction, Operand, Test, Unary }
import ./cast { Suspect }
import ./evening { Evening }
import ./wording

fn name(cell: Cell) -> Text { cast.cell_name(cell).trim_prefix("the ").replace("'s ", ".") }

fn label(address: Address) -> Text { address.zero_pad(3) }

fn byte_text(value: u8) -> Text { "0b{value.to_radix(2, 8)}" }

fn operand_text(operand: Operand) -> Text {
  match operand {
    :cell(cell) => name(cell)
    :constant(value) => if value < 8 { "{value}" } else { byte_text(value) }
  }
}

fn unary_text(operation: Unary, a: Str) -> Text {
  match operation {
    :keep => a
    :mirror => "mirror({a})"
    :rotate(places) => "rotate_left({a}, {places})"
  }
}

fn binary_text(operation: Binary, a: Str, b: Str) -> Text {
  match operation {
    :both => "{a} & {b}"
    :either => "{a} | {b}"
    :toggle => "{a} ^ {b}"
    :add => "{a} + {b}"
    :blend(stencil) => "blend({a}, {b}, {byte_text(stencil)})"
    :splice(places) => "{a} << {places} | {b} >> {8 - places}"
  }
}

fn test_text(test: Test, cell: Cell) -> Text {
  match test {
    :has_bit(bit) => "bit {bit} of {name(cell)}"
    :below(limit) => "{name(cell)} < {limit}"
  }
}

fn instruction_text(instruction: Instruction) -> Text {
  match instruction {
    :unary(target, operation, a) => "{name(target)} = {unary_text(operation, operand_text(a))}"
    :binary(target, operation, a, b) =>
      "{name(target)} = {binary_text(operation, name(a), operand_text(b))}"
    :fetch(target, base, index) => "{name(target)} = [0x{base.hex(2)} + {name(index)}]"
    :store(base, index, source) => "[0x{base.hex(2)} + {name(index)}] = {name(source)}"
    :branch(test, cell, otherwise, _) => "unless {test_text(test, cell)}, jump {label(otherwise)}"
    :jump(destination) => "jump {label(destination)}"
    :call(start) => "call {label(start)}"
    :leave => "leave"
  }
}

pub fn duties(evening: Evening, suspect: Suspect) -> Text {
  var page = "The duties of {suspect.title()}:\n"
  for job in evening.household.jobs {
    if job.owner != suspect { continue }
    page += "\n"
    for address in job.routine.start..job.routine.end {
      instruction = evening.journal.program.code[address]
      page += "  {label(address)}  {instruction_text(instruction)}"
      if instruction is :call(start) {
        page += " ({wording.witness_name(evening.household.owner_of(start))})"
      }

      page += "\n"
    }
  }

  page
}
