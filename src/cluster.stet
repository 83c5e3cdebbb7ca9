// The four wheels together, run one cycle at a time.
import json { Json }
import ./scale { Fraction, Scale, as_fraction }
import ./sharing { WheelIndex, along_axes, can_deliver, each_wheel, reaction, share_out }
import ./torque { FineTorque, Torque }
import ./wheel { Change, Reach, Reading, Speed, Wheel, friction, is_possible, is_reading_of }

// What was done to the craft in one cycle, which is `torque` plus `drag`.
pub data Delivery {
  scale: Fraction,
  torque: [FineTorque; 3],  // the command times `scale`
  drag: [FineTorque; 3],  // the friction of failed wheels, when the others can't cancel it
  thrust: [FineTorque; 3] = [0, 0, 0],  // from the thrusters, which the wheels cancel
}

pub Delivery is Json

pub type Cluster { pub readonly wheels: [Wheel; 4] = [Wheel {}; 4] }

pub fn Cluster.new() -> Cluster { Cluster {} }

// Whether one wheel is marked as failed or repaired, and the others and every speed are as they
// were.
pub spec fn sets_failed(before: Cluster, after: Cluster, named: Int, has_failed: Bool) -> Bool {
  every at in 0..4 {
    after.wheels[at].speed == before.wheels[at].speed
      and after.wheels[at].has_failed
        == if at == named { has_failed } else { before.wheels[at].has_failed }
  }
}

pub fn Cluster.set_failed(edit self, at: WheelIndex, has_failed: Bool) {
  claim sets_failed(old self, self, at, has_failed)

  @wheels[at].has_failed = has_failed
}

pub fn Cluster.readings(self) -> [Reading; 4] {
  claim every at in 0..4 { is_reading_of(result[at], @wheels[at]) }

  each_wheel(at => @wheels[at].reading())
}

pub spec fn changes_between(before: Cluster, after: Cluster) -> [Int; 4] {
  [
    after.wheels[0].speed - before.wheels[0].speed,
    after.wheels[1].speed - before.wheels[1].speed,
    after.wheels[2].speed - before.wheels[2].speed,
    after.wheels[3].speed - before.wheels[3].speed,
  ]
}

pub spec fn can_make(cluster: Cluster, changes: [Int; 4]) -> Bool {
  every at in 0..4 { is_possible(cluster.wheels[at], changes[at]) }
}

// Whether the changes put exactly `millionths` of the command on the craft, apart from `drag`.
pub spec fn exerts(
  changes: [Int; 4],
  command: Torque,
  millionths: Int,
  drag: [FineTorque; 3],
) -> Bool {
  every axis in 0..3 {
    reaction(changes, axis) == millionths * command[axis] + drag[axis].units
  }
}

// Whether the wheels could put the command on the craft, whole or scaled down, and nothing else.
// The claims spell out the steps of scale, so that narrowing Scale or Change can't narrow them too.
pub spec fn can_avoid_drag(cluster: Cluster, command: Torque) -> Bool {
  any changes: [Int; 4] {
    any steps in 0..=250_000 {
      can_make(cluster, changes) and exerts(changes, command, 4 * steps, [0, 0, 0])
    }
  }
}

// Whether the delivery's torque is the command times one scale, in whole steps from 0 to 1.
pub spec fn is_scaled(delivery: Delivery, command: Torque) -> Bool {
  0 <= delivery.scale <= 1 and delivery.scale.units % 4 == 0 and every axis in 0..3 {
    delivery.torque[axis].units == delivery.scale.units * command[axis]
  }
}

// Whether the wheels couldn't have delivered one more step of the command, with the same drag.
pub spec fn is_largest(cluster: Cluster, command: Torque, delivery: Delivery) -> Bool {
  every changes: [Int; 4] {
    every steps in 0..=250_000 {
      if can_make(cluster, changes) and exerts(changes, command, 4 * steps, delivery.drag) {
        4 * steps <= delivery.scale.units
      }
    }
  }
}

// Whether the wheels could have given the delivery's scale and drag without the thrusters.
pub spec fn is_unaided(cluster: Cluster, command: Torque, delivery: Delivery) -> Bool {
  any changes: [Int; 4] {
    can_make(cluster, changes) and exerts(changes, command, delivery.scale.units, delivery.drag)
  }
}

// Whether the changes and the thrust together put exactly `torque` and `drag` on the craft.
pub spec fn makes(changes: [Int; 4], delivery: Delivery) -> Bool {
  every axis in 0..3 {
    reaction(changes, axis) + delivery.thrust[axis].units
      == delivery.torque[axis].units + delivery.drag[axis].units
  }
}

// Whether no other way of making the delivery would have left the fastest wheel slower.
pub spec fn is_balanced(before: Cluster, after: Cluster, delivery: Delivery) -> Bool {
  every changes: [Int; 4] {
    if can_make(before, changes) and makes(changes, delivery) {
      top_speed(before, changes_between(before, after)) <= top_speed(before, changes)
    }
  }
}

// The speed of the fastest wheel, either way, once the changes are made.
spec fn top_speed(cluster: Cluster, changes: [Int; 4]) -> Int {
  max(
    max((cluster.wheels[0].speed + changes[0]).abs(), (cluster.wheels[1].speed + changes[1]).abs()),
    max((cluster.wheels[2].speed + changes[2]).abs(), (cluster.wheels[3].speed + changes[3]).abs()),
  )
}

spec fn drag_of(wheel: Wheel) -> Int {
  if wheel.has_failed { friction(wheel.speed) } else { 0 }
}

// Whether `drag` is the friction of all the failed wheels, and nothing else.
pub spec fn is_friction(cluster: Cluster, drag: [FineTorque; 3]) -> Bool {
  [w0, w1, w2, w3] = cluster.wheels
  every axis in 0..3 {
    drag[axis].units == reaction([drag_of(w0), drag_of(w1), drag_of(w2), drag_of(w3)], axis)
  }
}

// Runs the wheels for one cycle, delivering as much of the command as they can.
pub fn Cluster.drive(edit self, command: Torque) -> Delivery {
  spec before = old self
  claim can_make(before, changes_between(before, self))
  claim every at in 0..4 { @wheels[at].has_failed == before.wheels[at].has_failed }

  // The command is scaled down by one factor, and that's what the craft feels.
  claim is_scaled(result, command)
  claim exerts(changes_between(before, self), command, result.scale.units, result.drag)
  claim is_largest(before, command, result)
  claim result.thrust == [0, 0, 0] and is_balanced(before, self, result)

  // Drag is only ever the friction of failed wheels, and it's there just when no scale avoids it.
  claim result.drag == [0, 0, 0] or is_friction(before, result.drag)
  claim (result.drag == [0, 0, 0]) == can_avoid_drag(before, command)

  // A failed wheel's friction is normally just a reach that the others have to fit in with. If they
  // can't at any scale, they share the command as if it stood still, and its friction gets through
  // to the craft.
  var reaches = each_wheel(at => @wheels[at].reach()), dragging: [Change; 4] = [0; 4]

  // Any way of avoiding drag is one that can_deliver would find.
  prove every changes: [Int; 4] {
    every steps in 0..=250_000 {
      if can_make(before, changes) and exerts(changes, command, 4 * steps, [0, 0, 0]) {
        can_deliver(command, reaches)
      }
    }
  } by {
    if can_make(before, changes) and exerts(changes, command, 4 * steps, [0, 0, 0]) {
      prove sharing.is_within(changes, reaches) and sharing.delivers(changes, command, steps)
    }
  }

  if not can_deliver(command, reaches) {
    for at, wheel in @wheels {
      if not wheel.has_failed { continue }
      reaches[at] = Reach { low: 0, high: 0 }
      dragging[at] = wheel.coasting()
    }
  }

  share = share_out(command, reaches, each_wheel(at => @wheels[at].speed))

  // Any other way of running the wheels, less the drag, was open to share_out.
  prove every changes: [Int; 4] {
    every steps in 0..=250_000 {
      if can_make(before, changes)
          and exerts(changes, command, 4 * steps, torque_on_craft(dragging)) {
        steps <= share.scale
      }
    }
  } by {
    if can_make(before, changes)
        and exerts(changes, command, 4 * steps, torque_on_craft(dragging)) {
      spec driven: [Change; 4] = [
        changes[0] - dragging[0],
        changes[1] - dragging[1],
        changes[2] - dragging[2],
        changes[3] - dragging[3],
      ]
      prove sharing.is_within(driven, reaches) and sharing.delivers(driven, command, steps)
    }
  }

  for at in 0..4 { @wheels[at].speed += share.changes[at] + dragging[at] }

  Delivery {
    scale: as_fraction(share.scale),
    torque: torque_on_craft(share.changes),
    drag: torque_on_craft(dragging),
  }
}

// Whether `changes`, with so many steps of the thrust, give the craft just what `alone` would.
pub spec fn cancels(changes: [Int; 4], thrust: Torque, steps: Int, alone: [Int; 4]) -> Bool {
  every axis in 0..3 {
    reaction(changes, axis) + 4 * steps * thrust[axis] == reaction(alone, axis)
  }
}

// Has wheels that were just driven from `start` also put the opposite of a thrust on the craft, in
// the same cycle. Returns how much of it they cancel, which is all that they can, up to the limit.
pub fn Cluster.cancel(edit self, thrust: Torque, limit: Scale, start: Cluster) -> Scale {
  proved require can_make(start, changes_between(start, self))
  spec alone = changes_between(start, old self)
  claim can_make(start, changes_between(start, self))
  claim every at in 0..4 { @wheels[at].has_failed == old @wheels[at].has_failed }
  claim result <= limit and cancels(changes_between(start, self), thrust, result, alone)

  // No more of it could be cancelled, and no other way would leave the fastest wheel slower.
  claim every changes: [Int; 4] {
    every steps in 0..=limit {
      if can_make(start, changes) and cancels(changes, thrust, steps, alone) { steps <= result }
    }
  }

  claim every changes: [Int; 4] {
    if can_make(start, changes) and cancels(changes, thrust, result, alone) {
      top_speed(start, changes_between(start, self)) <= top_speed(start, changes)
    }
  }

  // A failed wheel has already coasted, so it has no reach left.
  reaches = each_wheel(at => {
    whole = start.wheels[at].reach()
    used = @wheels[at].speed - start.wheels[at].speed
    Reach { low: whole.low - used, high: whole.high - used }
  })

  opposite: Torque = [-thrust[0], -thrust[1], -thrust[2]]
  share = share_out(opposite, reaches, each_wheel(at => @wheels[at].speed), limit)

  // Any other way of cancelling it, less what the wheels have already done, was open to share_out.
  prove every changes: [Int; 4] {
    every steps in 0..=limit {
      if can_make(start, changes) and cancels(changes, thrust, steps, alone) {
        steps <= share.scale
      }
    }
  } by {
    if can_make(start, changes) and cancels(changes, thrust, steps, alone) {
      spec further: [Change; 4] = [
        changes[0] - alone[0],
        changes[1] - alone[1],
        changes[2] - alone[2],
        changes[3] - alone[3],
      ]
      prove sharing.is_within(further, reaches) and sharing.delivers(further, opposite, steps)
    }
  }

  for at in 0..4 { @wheels[at].speed += share.changes[at] }
  share.scale
}

fn torque_on_craft(changes: [Change; 4]) -> [FineTorque; 3] {
  [x, y, z] = along_axes(each_wheel(at => Speed(changes[at])))
  [FineTorque.units(-x), FineTorque.units(-y), FineTorque.units(-z)]
}
