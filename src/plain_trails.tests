// The plain search for trails. It follows one bit at a time, and tries flipping each bit that was
// read.
import ./bytecode { Bit, Cell, has_bit, mask }
import ./detective { Carrier, honest_value }
import ./evening { Evening, Testimony }
import ./events { Lead }
import ./trails { Trail }

// The testimony as it would be if the witness had read the opposite of this bit.
fn with_flipped(take told: Testimony, carrier: Carrier) -> Testimony {
  edit reading = if carrier.lead is :first { told.first } else { told.second }
  if edit reading is some(read) { read.value ^= mask(carrier.bit) }
  told
}

// The bits that were read, any one of which would have changed this bit of the result.
pub fn carriers_of(told: Testimony, bit: Bit) -> List<Carrier> {
  var found = List<Carrier>()
  for lead in [Lead.first, :second] {
    for input_bit in 0..8 {
      carrier = Carrier { lead, bit: Bit(input_bit) }
      change = honest_value(told) ^ honest_value(with_flipped(told, carrier))
      if has_bit(change, bit) { found.push(carrier) }
    }
  }

  found
}

// The ways that a poisoned bit could reach this one, and be traced back without a guess.
pub fn ways_back(told: Testimony, bit: Bit) -> List<Carrier> {
  // A slip in a loop's counter could keep the evening from ending.
  if told.instruction is :branch(:below(_), _, _, _) { return [] }

  carriers = carriers_of(told, bit)
  if carriers.is_empty() { return [Carrier { lead: :why, bit: 0 }] }
  carriers.filter(carrier => carriers_of(with_flipped(told, carrier), bit) == [carrier])
}

// A good trail has many witnesses, many forks, an order that was obeyed, and few repeats.
fn interest(path: [Testimony]) -> Int {
  witnesses = Set.of(path.filter_map(told => told.witness)).size
  forks = path.count(told => told.second is not none)
  has_order = path.any(told => told.instruction is :branch(..))
  repeats = path.size - Set.of(path.map(told => told.instruction)).size
  2 * witnesses + forks + 3 * Int(has_order) - 3 * repeats
}

// Calls `found` with each path of `length` steps that continues this one, and its last step's bit.
fn walk(
  rehearsal: Evening,
  edit path: List<Testimony>,
  bit: Bit,
  length: Int,
  found: fn([Testimony], Bit),
) {
  told = path[path.size - 1]
  if path.size == length {
    if told.target is not none { found(path, bit) }
    return
  }

  for way in ways_back(told, bit) {
    time = told.link(way.lead) else continue
    path.push(rehearsal.testimony(time))
    walk(rehearsal, edit path, way.bit, length, found)
    path.pop()
  }
}

// The trails to this bit that have `length` steps, counting the act and the thing's last write.
pub fn leading_to(rehearsal: Evening, thing: Cell, bit: Bit, length: Int) -> List<Trail> {
  require length >= 1

  last_write = rehearsal.journal.last_write(thing) else return []
  var trails = List<Trail>(), path: List<Testimony> = [rehearsal.testimony(last_write)]
  walk(rehearsal, edit path, bit, length, (steps, act_bit) => {
    trails.push(Trail {
      thing,
      bit,
      act: steps[length - 1].time,
      act_bit,
      interest: interest(steps),
    })
  })

  trails
}
