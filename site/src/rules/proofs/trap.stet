// Lemmas for why a trap is one.
part of trap

pub proof fn trap_rules_out_finishing(layout: Layout, wafers: [Size]) {
  require is_trap(layout, wafers)
  claim not can_finish(layout)
}

// A group whose exits are all shut by its own wafers is a trap.
pub proof fn shut_group_is_trap(layout: Layout, group: [Size], exits: [Exit]) {
  require group.size > 0 and are_inside(layout, group) and are_all_exits(layout, exits)
  require every wafer in group { is_shut_in(wafer, group, exits) }
  claim is_trap(layout, group)

  prove is_shut_group(layout, group)
  prove every later: Layout {
    if have_stayed(layout, group, later) { not can_finish(later) }
  } by {
    shut_group_never_finishes(layout, group, later)
  }
}

spec fn is_shut_group(layout: Layout, group: [Size]) -> Bool {
  group.size > 0 and every hop: Hop {
    every stays: Size {
      if group.has(hop.wafer) and is_way_out(layout, hop, stays) {
        is_shut(layout, hop, stays, group)
      }
    }
  }
}

// Each move either takes one of the group's exits, or leaves the group in its chambers.
proof fn shut_group_never_finishes(layout: Layout, group: [Size], later: Layout) {
  require is_shut_group(layout, group) and have_stayed(layout, group, later)
  claim not can_finish(later)
  decreases later.moves_left()

  prove every hop: Hop {
    if later.is_inside(hop.wafer) and later.can_move(hop) { not can_finish(later.after(hop)) }
  } by {
    leaver = group.first_where(wafer => layout.places[wafer] == later.places[hop.wafer])
    if hop.to != later.places[hop.wafer] and leaver is some(wafer) {
      prove has_stayed(layout, wafer, later, hop.wafer)
      prove is_way_out(layout, Hop(wafer, hop.to), later.stages[hop.wafer] - layout.stages[wafer])
    } else {
      shut_group_never_finishes(layout, group, later.after(hop))
    }
  }
}

pub proof fn circle_is_trap(layout: Layout, wafers: [Size]) {
  require is_circle(layout, wafers)
  claim is_trap(layout, wafers)

  prove is_shut_group(layout, wafers)
  prove every later: Layout {
    if have_stayed(layout, wafers, later) { not can_finish(later) }
  } by {
    shut_group_never_finishes(layout, wafers, later)
  }
}

// `next` is the layout once the exit has been taken.
pub spec fn follows_exit(layout: Layout, exit: Exit, next: Layout) -> Bool {
  next.routes == layout.routes and every wafer in 0..layout.wafer_count() {
    if wafer == exit.hop.wafer {
      next.stages[wafer] == layout.stages[wafer] + exit.stays + 1
        and next.places[wafer] == exit.hop.to
    } else {
      next.stages[wafer] == layout.stages[wafer] and next.places[wafer] == layout.places[wafer]
    }
  }
}

// An exit that leads to a trap is shut by the trap's wafers.
proof fn trap_shuts_exit(layout: Layout, exit: Exit, next: Layout, blamed: List<Size>) {
  require is_exit(layout, exit) and follows_exit(layout, exit, next) and is_trap(next, blamed)
  claim is_exit(layout, Exit { ..exit, shut_by: blamed })

  prove every later: Layout {
    every twin: Size {
      if have_stayed(layout, blamed, later)
          and has_stayed(layout, exit.hop.wafer, later, twin)
          and later.stages[twin] == layout.stages[exit.hop.wafer] + exit.stays
          and later.can_move(Hop(twin, exit.hop.to)) {
        have_stayed(next, blamed, later.after(Hop(twin, exit.hop.to)))
      }
    }
  }
}

pub proof fn trap_is_to_blame(layout: Layout, exit: Exit, next: Layout, blamed: List<Size>) {
  require is_exit(layout, exit) and follows_exit(layout, exit, next) and is_trap(next, blamed)
  claim are_to_blame(layout, exit, blamed)

  trap_shuts_exit(layout, exit, next, blamed)
  if not blamed.has(exit.hop.wafer) { like_wafers_are_trap(next, blamed, layout, blamed) }
}

pub spec fn is_like(one: Layout, wafer: Size, other: Layout, twin: Size) -> Bool {
  other.is_inside(twin)
    and other.routes[twin] == one.routes[wafer]
    and other.stages[twin] == one.stages[wafer]
    and other.places[twin] == one.places[wafer]
}

// A trap is one in any layout that has wafers just like its own.
pub proof fn like_wafers_are_trap(one: Layout, wafers: [Size], other: Layout, twins: [Size]) {
  require is_trap(one, wafers) and twins.size == wafers.size
  require every at in 0..wafers.size { is_like(one, wafers[at], other, twins[at]) }
  claim is_trap(other, twins)

  prove every later: Layout {
    if have_stayed(other, twins, later) { have_stayed(one, wafers, later) }
  }
}
