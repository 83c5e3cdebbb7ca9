// What the tests of several modules share.
import ./wheel { Reading, Rpm }

// How far a drawn command's cycle is from the open one.
pub type Slip = Int where -2 <= it <= 1

pub fn rpms(wheels: [Reading]) -> List<Rpm> { wheels.map(wheel => wheel.rpm) }
