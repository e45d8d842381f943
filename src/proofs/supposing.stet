// Proves that more slips on one occasion change that write, and nothing before it.
part of semantics

// Whether these slips all come on this one occasion, and together flip these bits.
pub spec fn flip_only(slips: [Slip], address: Int, occasion: Int, bits: u8) -> Bool {
  flips(slips, address, occasion) == bits
    and every slip in slips { slip.address == address and slip.occasion == occasion }
}

// Whether the run is set up as the real one is, but also flips these bits of its write at `time`.
pub spec fn Run.departs(self, real: Run, time: Int, bits: u8) -> Bool {
  opaque

  if @slips.size < real.slips.size { return false }
  (extra, address) = (@slips[real.slips.size..], real.address(time))
  self == Run { ..real, slips: real.slips + extra }
    and flip_only(extra, address, real.occasions(address, time), bits)
}

// Whether the two runs come to this time by the same way, and in the same state.
spec fn Run.keeps_step(self, real: Run, now: Int) -> Bool {
  (every time in 0..now + 1 { @address(time) == real.address(time) })
    and @governor(now) == real.governor(now)
    and every cell: Cell { @held(cell, now) == real.held(cell, now) }
}

proof fn flips_add_up(slips: [Slip], extra: [Slip], address: Int, occasion: Int) {
  claim flips(slips + extra, address, occasion)
    == flips(slips, address, occasion) ^ flips(extra, address, occasion)

  if extra.size > 0 {
    flips_add_up(slips, extra[..extra.size - 1], address, occasion)
    prove (slips + extra)[..slips.size + extra.size - 1] == slips + extra[..extra.size - 1]
  }
}

proof fn counts_alike(run: Run, real: Run, address: Int, now: Int) {
  require every time in 0..now { run.address(time) == real.address(time) }
  claim run.occasions(address, now) == real.occasions(address, now)

  if now > 0 { counts_alike(run, real, address, now - 1) }
}

// No occasion comes twice.
proof fn occasions_rise(run: Run, earlier: Int, now: Int) {
  require 0 <= earlier < now
  claim run.occasions(run.address(earlier), earlier) < run.occasions(run.address(earlier), now)
  decreases now

  if earlier < now - 1 { occasions_rise(run, earlier, now - 1) }
}

// Each write slips as the real run's would, unless it's on the occasion that was changed.
proof fn slips_as_planned(run: Run, real: Run, time: Int, bits: u8, now: Int) {
  require run.departs(real, time, bits)

  spec address = run.address(now)
  spec occasion = run.occasions(address, now)
  spec planned = run.honest_value(now) ^ flips(real.slips, address, occasion)
  spec is_changed = address == real.address(time) and occasion == real.occasions(address, time)
  claim if run.target(now) is not none {
    run.value(now) == if is_changed { planned ^ bits } else { planned }
  }

  extra = run.slips[real.slips.size..]
  flips_add_up(real.slips, extra, address, occasion)
  if not is_changed { no_slip_is_due(extra, address, occasion) }
  prove run.slips == real.slips + extra
  prove flips(run.slips, address, occasion)
    == flips(real.slips, address, occasion) ^ flips(extra, address, occasion)
  (honest, had) = (run.honest_value(now), flips(real.slips, address, occasion))
  prove honest ^ (had ^ bits) == (honest ^ had) ^ bits by bits
}

proof fn does_the_same(run: Run, real: Run, time: Int, bits: u8, now: Int) {
  require run.departs(real, time, bits), 0 <= now <= time, run.keeps_step(real, now)
  claim run.instruction(now) == real.instruction(now)
  claim run.target(now) == real.target(now) and run.end(now) == real.end(now)
  claim run.honest_value(now) == real.honest_value(now)
  claim if now < time { run.value(now) == real.value(now) }
  claim if now == time and real.target(now) is not none { run.value(now) == real.value(now) ^ bits }

  slips_as_planned(run, real, time, bits, now)
  counts_alike(run, real, real.address(now), now)
  if now < time { occasions_rise(real, now, time) }
}

proof fn stays_in_step(run: Run, real: Run, time: Int, bits: u8, now: Int) {
  require run.departs(real, time, bits), 0 <= now <= time
  claim run.keeps_step(real, now)
  decreases (now, 1)

  if now > 0 {
    stays_in_step(run, real, time, bits, now - 1)
    does_the_same(run, real, time, bits, now - 1)
    if real.governor(now - 1) is some(call) {
      stays_in_step(run, real, time, bits, call)
      does_the_same(run, real, time, bits, call)
    }

    opener = if real.end(now - 1) is none { real.governor(now - 1) } else { some(now - 1) }
    hands_over_alike(run, real, time, bits, opener, real.address(now))
  }
}

proof fn hands_over_alike(run: Run, real: Run, time: Int, bits: u8, opener: Int?, address: Int) {
  require run.departs(real, time, bits), (opener else -1) <= time
  claim run.in_charge(opener, address) == real.in_charge(opener, address)
  decreases (max(opener else -1, -1) + 1, 0)

  if opener is some(inner) and inner >= 0 {
    stays_in_step(run, real, time, bits, inner)
    hands_over_alike(run, real, time, bits, real.governor(inner), address)
  }
}

// Flipping the bits in which a byte differs from the real one leaves just that byte.
pub proof fn Run.leaves_the_byte(self, real: Run, time: Int, byte: u8) {
  require time >= 0, real.target(time) is not none, @departs(real, time, real.value(time) ^ byte)
  claim @supposes(real, time, byte)

  bits = real.value(time) ^ byte
  prove every now in 0..time + 1 {
    @address(now) == real.address(now)
      and @target(now) == real.target(now)
      and @value(now) == if now == time { byte } else { real.value(now) }
  } by {
    stays_in_step(self, real, time, bits, now)
    does_the_same(self, real, time, bits, now)
  }

  // The occasion that was changed is the one at `time`, so it never comes again.
  stays_in_step(self, real, time, bits, time)

  // Both runs have been at that line as often.
  counts_alike(self, real, real.address(time), time)
  prove every now: Int {
    if now > time and @target(now) is not none {
      @value(now)
        == @honest_value(now) ^ flips(real.slips, @address(now), @occasions(@address(now), now))
    }
  } by {
    // Any later visit to the line is a later occasion.
    occasions_rise(self, time, now)
    slips_as_planned(self, real, time, bits, now)
  }
}
