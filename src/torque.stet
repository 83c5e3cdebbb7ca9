// 10 N·m, which is fifty times what the wheels can deliver.
pub const max_component = 10_000_000

pub type Component = Int where -max_component <= it <= max_component

// A torque on the craft about its own x, y and z axes, in µN·m.
pub type Torque = [Component; 3]

pub const no_torque: Torque = [0, 0, 0]

// A torque in µN·m. Its units are pN·m, so it holds what the wheels deliver exactly.
pub type FineTorque = Decimal(6)

pub type Axis = Int where 0 <= it <= 2

pub inline fn each_axis<T>(f: fn(Axis) -> T) -> [T; 3] { [f(0), f(1), f(2)] }

// How claims work out a torque: in pN·m, with no limit on its size.
pub spec data ExactTorque { x: Int, y: Int, z: Int }

pub spec fn exact(torque: [FineTorque; 3]) -> ExactTorque {
  ExactTorque { x: torque[0].units, y: torque[1].units, z: torque[2].units }
}

pub spec fn ExactTorque.plus(self, other: ExactTorque) -> ExactTorque {
  ExactTorque { x: @x + other.x, y: @y + other.y, z: @z + other.z }
}

pub spec fn ExactTorque.minus(self, other: ExactTorque) -> ExactTorque {
  ExactTorque { x: @x - other.x, y: @y - other.y, z: @z - other.z }
}

pub spec fn ExactTorque.about(self, axis: Int) -> Int {
  match axis {
    0 => @x
    1 => @y
    else => @z
  }
}
