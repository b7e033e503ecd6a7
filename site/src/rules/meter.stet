// A water meter, and how much water a reading of it stands for. Readings and volumes are whole
// numbers of tenths of a cubic meter, so no sum is ever rounded.
//
// A home's `total_water` since it was last read has three parts, from the earliest:
// - `brought_forward`, from meters that were taken out in earlier months, while it was locked
// - `old_meter_water`, from the meter that was taken out this month
// - `present_meter_water`, from the meter that's there now
// Its use for the month is that total, less the estimates that it has been `charged`.
import json { Json }
import ./amount { Amount }

// After `capacity` tenths, a register has rolled over and shows what it did before.
pub table Register | digit_count: Int | capacity: Int {
  dials            | 4                | 10_000
  drums            | 5                | 100_000
  bulk             | 6                | 1_000_000
}

pub type Reading = Int where 0 <= it <= 999_999
pub type Digit = Int where 0 <= it <= 9

// A reading that's at most this far behind the last is negative water, and not a rollover.
pub const max_behind = 500

// No home is locked for this long. The bound only tells the prover that its estimates' sum fits.
pub const max_months = 1_000_000
pub type Estimates = List<u32> where it.size <= max_months

// This bound is only for the prover too.
pub type Water = Int where -(1 << 56) <= it <= 1 << 56

// A meter that was taken out since the last visit. The fitter noted its `final` reading.
pub data OldMeter { register: Register, start: Reading, final: Reading }

// What the fitter's tag says: the old meter's final reading, and the new one's register and first.
pub data Replacement { final: Reading, register: Register, first: Reading }

pub data Meter {
  key label: Text,
  register: Register,
  // What it showed when it was last read, or when it was fitted if that was later.
  start: Reading,
  // The use in each earlier month, oldest first.
  history: [u32; 5],
  replaced: OldMeter? = none,
  // The estimates that its home has been charged since it was last read.
  estimates: Estimates = [],
  // The water that earlier meters counted since its home was last read, if they were taken out in
  // months when it was locked. It's negative if they were behind.
  brought_forward: Water = 0,
}

pub Register is Json
pub OldMeter is Json
pub Replacement is Json
pub Meter is Json

// The water that takes a register from one figure to another. A figure that's up to 50.0 m³ behind
// the first, through zero too, is negative water. Any other was reached by turning forward.
fn Register.water_between(self, from: Reading, to: Reading) -> Int {
  behind = (from - to).floor_mod(@capacity)
  if behind <= max_behind { -behind } else { @capacity - behind }
}

pub fn OldMeter.water(self) -> Int { @register.water_between(@start, @final) }

// What this month's old meter counted, which is nothing if there isn't one.
pub fn Meter.old_meter_water(self) -> Int { @replaced?.water() else 0 }

// What the meter that's there now has counted, if it shows `reading`.
pub fn Meter.present_meter_water(self, reading: Reading) -> Int {
  @register.water_between(@start, reading)
}

// All the water that has gone to its home since that was last read.
pub fn Meter.total_water(self, reading: Reading) -> Int {
  // Only its own register and the old one can be behind, each by 50.0 m³ at most.
  claim result >= @brought_forward - 2 * 500

  @brought_forward + @old_meter_water() + @present_meter_water(reading)
}

// What's left to charge of that water. It's negative, a credit, if the estimates were too high or
// the register is behind.
pub fn Meter.use_at(self, reading: Reading) -> Int { @total_water(reading) - @charged().tenths }

pub fn Meter.marked_use_at(self, reading: Reading) -> Amount {
  claim result.tenths == @use_at(reading) and result.is_estimated == not @estimates.is_empty()

  Amount.measured(@total_water(reading)).minus(@charged())
}

pub fn Meter.charged(self) -> Amount {
  claim never panics

  tenths = @estimates.sum(estimate => Int(estimate))
  if @estimates.is_empty() { Amount.measured(0) } else { Amount.estimated(tenths) }
}

// The new meter that takes this one's place, and keeps its home's history and estimates.
pub fn Meter.replaced_by(self, replacement: Replacement) -> Meter {
  claim result.label == @label and result.register == replacement.register
  claim result.history == @history and result.estimates == @estimates

  Meter {
    ..self,
    register: replacement.register,
    start: replacement.first,
    replaced: OldMeter { register: @register, start: @start, final: replacement.final },
  }
}

// The meter that began the month, as it would be if it were taken out at `final`.
pub fn Meter.taken_out_at(self, final: Reading) -> OldMeter {
  OldMeter { register: @old_register(), start: @replaced?.start else @start, final }
}

pub fn Meter.is_wild_final(self, final: Reading) -> Bool {
  claim result == not @could_end_at(final)

  not (0 <= @taken_out_at(final).water() <= 2 * @usual_use() * (1 + @estimates.size))
}

// Whether the old meter turned forward, by no more than twice the usual use for this month and for
// each that was estimated since its last real reading.
pub spec fn Meter.could_end_at(self, final: Reading) -> Bool {
  capacity = @old_register().capacity
  forward = (final - (@replaced?.start else @start)).floor_mod(capacity)
  forward < capacity - 500 and forward <= 2 * @usual_use() + 2 * @usual_use() * @estimates.size
}

// The register that it had when the month began.
pub fn Meter.old_register(self) -> Register { @replaced?.register else @register }

pub fn Meter.is_behind_at(self, reading: Reading) -> Bool {
  claim result == (1 <= (@start - reading).floor_mod(@register.capacity) <= 500)

  @present_meter_water(reading) < 0
}

pub fn Meter.rolls_over_at(self, reading: Reading) -> Bool {
  reading < @start and not @is_behind_at(reading)
}

pub fn Meter.usual_use(self) -> Int {
  claim result == (@history[0] + @history[1] + @history[2] + @history[3] + @history[4]) / 5

  // A home is never estimated at more than its heaviest month, or less than its lightest.
  claim (any month in @history { month >= result }) and (any month in @history { month <= result })

  @history.sum(month => Int(month)) / @history.size
}

// Whether the use is from half to twice the usual one.
pub fn Meter.is_ordinary_at(self, reading: Reading) -> Bool {
  claim result == (@usual_use().ceil_div(2) <= @use_at(reading) <= 2 * @usual_use())

  used = @use_at(reading)
  @usual_use() <= 2 * used and used <= 2 * @usual_use()
}

// A reading as the register shows it, such as "0457.3".
pub fn Register.show(self, reading: Reading) -> Text {
  "{(reading / 10).zero_pad(@digit_count - 1)}.{reading % 10}"
}

// A reading's digits from left to right, with the leading zeros.
pub fn Register.digits(self, reading: Reading) -> List<Digit> {
  claim result.size == @digit_count and spelled_by(result) == reading % @capacity

  List.filled_by(@digit_count, place => Digit(reading / 10.pow(@digit_count - 1 - place) % 10))
}

pub fn reading_of(digits: [Digit]) -> Reading {
  claim result == spelled_by(digits)

  var reading = 0
  for digit in digits { reading = reading * 10 + digit }
  reading
}

pub spec fn spelled_by(digits: [Digit]) -> Int {
  last = digits.last() else return 0
  10 * spelled_by(digits[..digits.size - 1]) + last
}

// `water` takes the register from `start` to `end`. It's up to 50.0 m³ below zero if `start` was
// read too high, and otherwise it's more than that short of a whole turn.
pub spec fn turns(register: Register, start: Reading, water: Int, end: Reading) -> Bool {
  -500 <= water < register.capacity - 500 and end == (start + water).floor_mod(register.capacity)
}

// The use and the earlier estimates are the water that really flowed, whether either register
// rolled over, was behind, or neither.
pub proof fn use_is_what_flowed(meter: Meter, through_old: Int, through_new: Int, shown: Reading) {
  require turns(meter.register, meter.start, through_new, shown)
  require match meter.replaced {
    some(removed) => turns(removed.register, removed.start, through_old, removed.final)
    none => through_old == 0
  }

  claim meter.use_at(shown) + meter.estimates.sum(estimate => Int(estimate))
    == meter.brought_forward + through_old + through_new
}
