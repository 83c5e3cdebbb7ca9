// The four wheels together. A cycle's changes in speed are first planned, and then made.
import ./scale { Scale, at_scale }
import ./sharing {
  Share, WheelIndex, along_axes, can_deliver, delivers, each_wheel, is_within, reaction, share_out,
}
import ./torque { ExactTorque, FineTorque, Torque, exact }
import ./wheel { Change, Reach, Reading, Speed, Wheel, friction, is_possible, is_reading_of }

pub type Cluster { pub readonly wheels: [Wheel; 4] = [Wheel {}; 4] }

pub fn Cluster.new() -> Cluster { Cluster {} }

pub fn Cluster.set_failed(edit self, at: WheelIndex, has_failed: Bool) {
  claim sets_failed(old self, self, at, has_failed)

  @wheels[at].has_failed = has_failed
}

pub fn Cluster.readings(self) -> [Reading; 4] {
  claim every at in 0..4 { is_reading_of(result[at], @wheels[at]) }

  each_wheel(at => @wheels[at].reading())
}

// How the wheels would answer a command by themselves.
pub data Plan {
  changes: [Change; 4],
  scale: Scale,
  drag: [FineTorque; 3],  // the friction of failed wheels, when the others can't cancel it
}

// Plans to deliver as much of the command as the wheels can.
pub fn Cluster.plan(self, command: Torque) -> Plan {
  claim is_within_limits(self, result.changes)
  claim reaction(result.changes) == at_scale(command, result.scale).plus(exact(result.drag))
  claim is_largest_scale(self, command, result.scale, result.drag)
  claim drags_only_if_it_must(self, command, result.drag)
  claim spares_the_fastest(self, result.changes)

  // A failed wheel's friction is normally just a reach that the others have to fit in with. If they
  // can't at any scale, they share the command as if it stood still, and its friction gets through
  // to the craft.
  var reaches = each_wheel(at => @wheels[at].reach()), dragging: [Change; 4] = [0; 4]

  // Any way of avoiding drag is one that can_deliver would find.
  prove every changes: [Int; 4] {
    every scale in 0..=250_000 {
      if is_within_limits(self, changes) and reaction(changes) == at_scale(command, scale) {
        can_deliver(command, reaches)
      }
    }
  }

  if not can_deliver(command, reaches) {
    for at, wheel in @wheels {
      if not wheel.has_failed { continue }
      reaches[at] = Reach { low: 0, high: 0 }
      dragging[at] = wheel.coasting()
    }
  }

  share = share_out(command, reaches, each_wheel(at => @wheels[at].speed))
  drag = torque_on_craft(dragging)

  // Any other way of running the wheels, less the drag, was open to share_out.
  prove every changes: [Int; 4] {
    every scale in 0..=250_000 {
      if is_within_limits(self, changes)
          and reaction(changes) == at_scale(command, scale).plus(exact(drag)) {
        scale <= share.scale
      }
    }
  } by {
    if is_within_limits(self, changes)
        and reaction(changes) == at_scale(command, scale).plus(exact(drag)) {
      spec driven = less(changes, dragging)
      prove is_within(driven, reaches) and delivers(driven, command, scale)
    }
  }

  Plan {
    changes: each_wheel(at => Change(share.changes[at] + dragging[at])),
    scale: share.scale,
    drag,
  }
}

// Plans for the wheels to also take up as much of another torque on the craft as they can, up to
// the limit. The changes that it returns include the planned ones.
pub fn Cluster.plan_to_cancel(self, torque: Torque, limit: Scale, planned: [Change; 4]) -> Share {
  proved require is_within_limits(self, planned)
  claim is_within_limits(self, result.changes) and result.scale <= limit
  claim reaction(result.changes) == reaction(planned).minus(at_scale(torque, result.scale))
  claim spares_the_fastest(self, result.changes)

  // No more of it could be cancelled.
  claim every scale in 0..=limit {
    if can_exert(self, reaction(planned).minus(at_scale(torque, scale))) { scale <= result.scale }
  }

  // A failed wheel's coasting is already planned, so it has no reach left.
  reaches = each_wheel(at => {
    whole = @wheels[at].reach()
    Reach { low: whole.low - planned[at], high: whole.high - planned[at] }
  })

  opposite: Torque = [-torque[0], -torque[1], -torque[2]]
  speeds = each_wheel(at => Speed(@wheels[at].speed + planned[at]))
  share = share_out(opposite, reaches, speeds, limit)

  // Any other way of cancelling it, less what's already planned, was open to share_out.
  prove every changes: [Int; 4] {
    every scale in 0..=limit {
      if is_within_limits(self, changes)
          and reaction(changes) == reaction(planned).minus(at_scale(torque, scale)) {
        scale <= share.scale
      }
    }
  } by {
    if is_within_limits(self, changes)
        and reaction(changes) == reaction(planned).minus(at_scale(torque, scale)) {
      spec further = less(changes, planned)
      prove is_within(further, reaches) and delivers(further, opposite, scale)
    }
  }

  Share { scale: share.scale, changes: each_wheel(at => Change(planned[at] + share.changes[at])) }
}

pub fn Cluster.change_speeds(edit self, changes: [Change; 4]) {
  proved require is_within_limits(self, changes)
  claim changes_between(old self, self) == changes
  claim every at in 0..4 { @wheels[at].has_failed == old @wheels[at].has_failed }

  for at in 0..4 { @wheels[at].speed += changes[at] }
}

fn torque_on_craft(changes: [Change; 4]) -> [FineTorque; 3] {
  [x, y, z] = along_axes(each_wheel(at => Speed(changes[at])))
  [FineTorque.units(-x), FineTorque.units(-y), FineTorque.units(-z)]
}

// Whether one wheel is marked as failed or repaired, and the others and every speed are as they
// were.
pub spec fn sets_failed(before: Cluster, after: Cluster, named: Int, has_failed: Bool) -> Bool {
  every at in 0..4 {
    after.wheels[at].speed == before.wheels[at].speed
      and after.wheels[at].has_failed
        == if at == named { has_failed } else { before.wheels[at].has_failed }
  }
}

pub spec fn changes_between(before: Cluster, after: Cluster) -> [Int; 4] {
  [
    after.wheels[0].speed - before.wheels[0].speed,
    after.wheels[1].speed - before.wheels[1].speed,
    after.wheels[2].speed - before.wheels[2].speed,
    after.wheels[3].speed - before.wheels[3].speed,
  ]
}

spec fn less(changes: [Int; 4], part: [Int; 4]) -> [Int; 4] {
  [changes[0] - part[0], changes[1] - part[1], changes[2] - part[2], changes[3] - part[3]]
}

// Whether each wheel's motor and speed limit allow its change. A failed one can only coast.
pub spec fn is_within_limits(cluster: Cluster, changes: [Int; 4]) -> Bool {
  every at in 0..4 { is_possible(cluster.wheels[at], changes[at]) }
}

// Whether the wheels have some way to put exactly this torque on the craft.
pub spec fn can_exert(cluster: Cluster, torque: ExactTorque) -> Bool {
  any changes: [Int; 4] {
    is_within_limits(cluster, changes) and reaction(changes) == torque
  }
}

// Whether the wheels could give the command at this scale with this drag, and at no larger one.
pub spec fn is_largest_scale(
  cluster: Cluster,
  command: Torque,
  scale: Int,
  drag: [FineTorque; 3],
) -> Bool {
  can_exert(cluster, at_scale(command, scale).plus(exact(drag))) and every other in 0..=250_000 {
    if can_exert(cluster, at_scale(command, other).plus(exact(drag))) { other <= scale }
  }
}

// Whether there's drag just when no scale avoids it, and it's then all the failed wheels' friction.
pub spec fn drags_only_if_it_must(
  cluster: Cluster,
  command: Torque,
  drag: [FineTorque; 3],
) -> Bool {
  [w0, w1, w2, w3] = cluster.wheels
  is_avoidable = any scale in 0..=250_000 { can_exert(cluster, at_scale(command, scale)) }
  (drag == [0, 0, 0]) == is_avoidable
    and (drag == [0, 0, 0]
      or exact(drag) == reaction([drag_of(w0), drag_of(w1), drag_of(w2), drag_of(w3)]))
}

spec fn drag_of(wheel: Wheel) -> Int {
  if wheel.has_failed { friction(wheel.speed) } else { 0 }
}

// Whether no other way of putting the same torque on the craft would leave the fastest wheel
// slower.
pub spec fn spares_the_fastest(cluster: Cluster, changes: [Int; 4]) -> Bool {
  every other: [Int; 4] {
    if is_within_limits(cluster, other) and reaction(other) == reaction(changes) {
      top_speed(cluster, changes) <= top_speed(cluster, other)
    }
  }
}

// The speed of the fastest wheel, either way, once the changes are made.
spec fn top_speed(cluster: Cluster, changes: [Int; 4]) -> Int {
  max(
    max((cluster.wheels[0].speed + changes[0]).abs(), (cluster.wheels[1].speed + changes[1]).abs()),
    max((cluster.wheels[2].speed + changes[2]).abs(), (cluster.wheels[3].speed + changes[3]).abs()),
  )
}
