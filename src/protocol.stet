// The messages that callers and the bench exchange, each of which is one JSON object.
import json { Json }
import ./computer { Computer }
import ./craft { Rotation }
import ./delivery { Delivery }
import ./panel { Verdict }
import ./sharing { WheelIndex }
import ./thrusters { Fuel }
import ./torque { Torque }
import ./vote { Command }
import ./warning { WarningRpm }
import ./wheel { Reading }

pub type Request =
  | command(Command)
  | status
  | reinstate(ComputerChoice)
  | fail_wheel(WheelChoice)
  | repair_wheel(WheelChoice)
  | external_torque(ExternalTorque)
  | set_fuel(FuelAmount)
  | set_warning(WarningLevel)

pub Request is Json { tag = :member("type") }

pub data ComputerChoice { computer: Computer }
pub data WheelChoice { wheel: WheelIndex }
pub data ExternalTorque { torque: Torque }
pub data FuelAmount { fuel: Fuel }
pub data WarningLevel { rpm: WarningRpm }

pub type Reply = report(Report) | waiting(Waiting) | status(Status) | refused(Refusal)
pub Reply is Json { tag = :member("type") }

// What happened in one cycle.
pub data Report {
  cycle: Int,
  vote: Verdict,
  delivery: Delivery,
  wheels: [Reading; 4],
  momentum: Momentum,
  craft: Rotation,
}

pub data Momentum {
  stored: [F64; 3],      // what the wheels hold, in N·m·s about the craft's axes
  unloadable: [F64; 3],  // the part of that in the wheels that haven't failed
  needs_unloading: Bool,
  warning_rpm: WarningRpm,
  fuel: Fuel,
}

// The command is held, and its report will follow.
pub data Waiting { cycle: Int, missing: List<Computer> }

pub data Status {
  open_cycle: Int,
  missing: List<Computer>,
  sidelined: List<Computer>,
  wheels: [Reading; 4],
  momentum: Momentum,
  craft: Rotation,
}

pub type Reason = malformed | not_allowed | wrong_cycle | changed_command

// `open_cycle` lets a computer that has lost count join in again.
pub data Refusal { reason: Reason, detail: Text, open_cycle: Int }
