// What the tests of several modules share.
import ./torque { Torque }
import ./wheel { Reading, Rpm }

// How far a drawn command's cycle is from the open one.
pub type Slip = Int where -2 <= it <= 1

pub fn rpms(wheels: [Reading]) -> List<Rpm> { wheels.map(wheel => wheel.rpm) }

// A torque about one axis, from about as little as friction to far more than the wheels can give.
pub table Effort | amount: Int {
  idle           | 0
  firm           | 100_000
  firm_back      | -100_000
  gentle         | 2000
  gentle_back    | -2000
  hard           | 433_337
  hard_back      | -600_000
  utmost_back    | -9_999_900
}

pub fn torque_for(efforts: [Effort; 3]) -> Torque {
  [efforts[0].amount, efforts[1].amount, efforts[2].amount]
}
