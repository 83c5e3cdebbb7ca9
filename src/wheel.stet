// One wheel, with its motor, its friction and its speed limit.
//
// A speed is in ticks, which are sized so that a change of one tick in one cycle takes 1 pN·m about
// each of the craft's axes. So torques and changes in speed are the same numbers.
import json { Json }

pub const ticks_per_rpm = 2_500_000_000
pub const max_speed = 6000 * ticks_per_rpm

// These are for each cycle.
const max_motor_change = 20 * ticks_per_rpm
const dry_friction = ticks_per_rpm / 5
const viscous_divisor = 10_000

pub type Speed = Int where -max_speed <= it <= max_speed

// A change in speed over one cycle. No motor and friction together come near these bounds.
pub type Change = Int where -40 * ticks_per_rpm <= it <= 40 * ticks_per_rpm

// The changes that a wheel can make in this cycle.
pub data Reach { low: Change, high: Change }

// A wheel that has failed has no motor, and coasts.
pub data Wheel { speed: Speed = 0, has_failed: Bool = false }

// A speed in ticks, for claims, which take no number from the code that they judge.
pub spec fn ticks(rpm: Int) -> Int { rpm * 2_500_000_000 }

// In each cycle, friction takes 0.2 rpm and a ten-thousandth of the speed, or all that's left.
pub spec fn friction(speed: Int) -> Int {
  if speed >= 0 {
    max(-speed, -ticks(1) / 5 - speed / 10_000)
  } else {
    min(-speed, ticks(1) / 5 + -speed / 10_000)
  }
}

// The change in speed that friction would make by itself.
pub fn Wheel.coasting(self) -> Change {
  claim result == friction(@speed)

  // Friction slows a wheel that's turning, by at most 0.8 rpm, and never reverses it.
  claim result.sign() == -@speed.sign() and result.abs() <= @speed.abs()
  claim 5 * result.abs() <= ticks(4)

  pace = @speed.abs()
  loss = min(pace, dry_friction + pace / viscous_divisor)
  if @speed > 0 { -loss } else { loss }
}

// Whether the wheel could make this change: the motor supplies all of it but friction's part.
pub spec fn is_possible(wheel: Wheel, change: Int) -> Bool {
  motor_limit = if wheel.has_failed { 0 } else { ticks(20) }
  -motor_limit <= change - friction(wheel.speed) <= motor_limit
    and ticks(-6000) <= wheel.speed + change <= ticks(6000)
}

pub fn Wheel.reach(self) -> Reach {
  claim every change: Int {
    (result.low <= change <= result.high) == is_possible(self, change)
  }

  coasting = @coasting()
  if @has_failed { return Reach { low: coasting, high: coasting } }
  Reach {
    low: max(coasting - max_motor_change, -max_speed - @speed),
    high: min(coasting + max_motor_change, max_speed - @speed),
  }
}

pub type Rpm = Decimal(3)
pub type Condition = working | saturated | failed
pub data Reading { rpm: Rpm, condition: Condition }
pub Reading is Json

// A scale has steps, so a wheel that's pushed to its limit may stop a hair short of it.
pub fn Wheel.is_saturated(self) -> Bool { @speed.abs() > max_speed - ticks_per_rpm }

// Whether the reading has the wheel's speed, cut to three places, and its condition.
pub spec fn is_reading_of(reading: Reading, wheel: Wheel) -> Bool {
  reading.rpm.units == 1000 * wheel.speed / ticks(1)
    and (reading.condition == :failed) == wheel.has_failed
    and (reading.condition == :saturated)
      == (not wheel.has_failed and wheel.speed.abs() > ticks(5999))
}

pub fn Wheel.reading(self) -> Reading {
  claim is_reading_of(result, self)

  Reading {
    rpm: Rpm.units(@speed / (ticks_per_rpm / 1000)),
    condition: if @has_failed { :failed } else if @is_saturated() { :saturated } else { :working },
  }
}
