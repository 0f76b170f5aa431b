// A trap is a group of wafers that can't all finish, wherever the others are. The look-ahead blames
// each failure on one, and so needn't try the others in every arrangement.
import ./circle { is_circle }
import ./finishing { can_finish }
import ./layout { Hop, Layout }
import ./tool { Place }

part proofs/trap

// It's still a trap after more steps in the same chambers, or with other wafers of the same routes.
pub spec fn is_trap(layout: Layout, wafers: [Size]) -> Bool {
  are_inside(layout, wafers) and every later: Layout {
    if have_stayed(layout, wafers, later) { not can_finish(later) }
  }
}

pub spec fn are_inside(layout: Layout, wafers: [Size]) -> Bool {
  every wafer in wafers { layout.is_inside(wafer) }
}

spec fn have_stayed(layout: Layout, wafers: [Size], later: Layout) -> Bool {
  every wafer in wafers {
    any twin: Size { has_stayed(layout, wafer, later, twin) }
  }
}

// `twin` has the wafer's route and chamber, and any further steps that it has done list that
// chamber.
spec fn has_stayed(layout: Layout, wafer: Size, later: Layout, twin: Size) -> Bool {
  layout.is_inside(wafer)
    and later.is_inside(twin)
    and later.routes[twin] == layout.routes[wafer]
    and later.places[twin] == layout.places[wafer]
    and can_stay_until(layout, wafer, later.stages[twin])
}

spec fn can_stay_until(layout: Layout, wafer: Size, stage: Int) -> Bool {
  layout.stages[wafer] <= stage < layout.routes[wafer].size
    and every at in layout.stages[wafer]..stage {
      layout.routes[wafer][at].has(layout.places[wafer])
    }
}

// A way for a wafer to leave its chamber, after `stays` more steps in it. Those make no room for
// another wafer, and can always be made, so nothing is lost by putting them off until it leaves.
// `shut_by` has the wafers that are to blame, once it's known that this way is no use.
pub data Exit { hop: Hop, stays: Size, shut_by: List<Size>? }

pub fn Exit.is_open(self) -> Bool { @shut_by is none }

spec fn is_way_out(layout: Layout, hop: Hop, stays: Int) -> Bool {
  if not layout.is_inside(hop.wafer) { return false }
  stage = layout.stages[hop.wafer] + stays
  can_stay_until(layout, hop.wafer, stage)
    and layout.routes[hop.wafer][stage].has(hop.to)
    and hop.to != layout.places[hop.wafer]
}

spec fn is_shut(layout: Layout, hop: Hop, stays: Int, by: [Size]) -> Bool {
  are_inside(layout, by) and every later: Layout {
    every twin: Size {
      if have_stayed(layout, by, later)
          and has_stayed(layout, hop.wafer, later, twin)
          and later.stages[twin] == layout.stages[hop.wafer] + stays
          and later.can_move(Hop(twin, hop.to)) {
        not can_finish(later.after(Hop(twin, hop.to)))
      }
    }
  }
}

pub spec fn is_exit(layout: Layout, exit: Exit) -> Bool {
  is_way_out(layout, exit.hop, exit.stays) and match exit.shut_by {
    some(by) => is_shut(layout, exit.hop, exit.stays, by)
    none => layout.blocker(exit.hop) is none
  }
}

pub spec fn are_all_exits(layout: Layout, exits: [Exit]) -> Bool {
  (every exit in exits { is_exit(layout, exit) }) and every hop: Hop {
    every stays: Size {
      if is_way_out(layout, hop, stays) { has_exit(exits, hop, stays) }
    }
  }
}

spec fn has_exit(exits: [Exit], hop: Hop, stays: Size) -> Bool {
  any exit in exits { exit.hop == hop and exit.stays == stays }
}

// They go by wafer, then by the fewest stays, and then in the step's order.
pub fn exits_from(layout: Layout) -> List<Exit> {
  claim are_all_exits(layout, result)

  layout.wafers_inside().flat_map(wafer => exits_of(layout, wafer))
}

fn exits_of(layout: Layout, wafer: Size) -> List<Exit> {
  require layout.is_inside(wafer)
  claim every exit in result { is_exit(layout, exit) }
  claim every to: Place {
    every stays: Size {
      if is_way_out(layout, Hop(wafer, to), stays) { has_exit(result, Hop(wafer, to), stays) }
    }
  }

  var exits = List<Exit>()
  here = layout.place(wafer)
  for stays, places in layout.road_ahead(wafer) {
    invariant can_stay_until(layout, wafer, layout.stages[wafer] + stays)
    invariant every exit in exits { is_exit(layout, exit) }
    invariant every to: Place {
      every fewer in 0..stays {
        if is_way_out(layout, Hop(wafer, to), fewer) { has_exit(exits, Hop(wafer, to), fewer) }
      }
    }

    exits += places.filter(to => to != here).map(to => Exit(layout, Hop(wafer, to), stays))
    prove every to in places { to == here or has_exit(exits, Hop(wafer, to), stays) }
    if not places.has(here) { break }
  }

  exits
}

fn Exit.new(layout: Layout, hop: Hop, stays: Size) -> Exit {
  proved require is_way_out(layout, hop, stays)
  claim result.hop == hop and result.stays == stays and is_exit(layout, result)

  Exit { hop, stays, shut_by: layout.blocker(hop).map(holder => [holder]) }
}

// Before any guess, an exit is shut only by the wafer that holds its chamber. So a trap that shows
// then is of wafers that box each other in.
pub fn find_boxed_in(layout: Layout, exits: [Exit]) -> List<Size>? {
  proved require are_all_exits(layout, exits)
  claim if result is some(wafers) { is_trap(layout, wafers) }

  for wafer in layout.wafers_inside() {
    if trap_around(layout, wafer, exits) is some(wafers) { return wafers }
  }

  none
}

// These wafers make the exit useless. Unless its own wafer is one of them, they're trapped already.
pub spec fn are_to_blame(layout: Layout, exit: Exit, blamed: List<Size>) -> Bool {
  is_exit(layout, Exit { ..exit, shut_by: blamed })
    and (blamed.has(exit.hop.wafer) or is_trap(layout, blamed))
}

// Records who is to blame for a guess that failed, and gives the trap if that shows one.
pub fn shut_exit(
  layout: Layout,
  edit exits: List<Exit>,
  at: Size,
  blamed: List<Size>,
) -> List<Size>? {
  proved require are_all_exits(layout, exits)
  proved require at < exits.size and are_to_blame(layout, exits[at], blamed)
  claim are_all_exits(layout, exits) and exits.size == (old exits).size
  claim every other, exit in exits {
    exit.is_open() == (other != at and (old exits)[other].is_open())
  }

  claim if result is some(wafers) { is_trap(layout, wafers) }

  exits[at].shut_by = blamed
  moved = exits[at].hop.wafer

  // If the wafer that moved isn't to blame, the trap was there before the guess.
  if blamed.has(moved) { trap_around(layout, moved, exits) } else { blamed }
}

// Follows who is to blame for whose exits, from the first wafer. It's none if any of those wafers
// has an exit that's still open.
//
// `stuck_with` in circle.stet has the same short loop, but they share no proof. That one follows
// just the next step, and has to give the smallest group in the order of waiting, since the page
// announces it. This one follows blame, which grows with each guess, and any closed group will do.
fn trap_around(layout: Layout, first: Size, exits: [Exit]) -> List<Size>? {
  proved require layout.is_inside(first) and are_all_exits(layout, exits)
  claim if result is some(wafers) { is_trap(layout, wafers) }

  var group: List<Size> = [first], followed = 0
  while group.get(followed) is some(wafer) {
    // So all of the group's exits are shut from within once all of it has been followed.
    invariant every at in 0..followed { is_shut_in(group[at], group, exits) }
    decreases layout.wafer_count() - followed

    proof pigeonhole_in_range(group, it => Int(it), 0, layout.wafer_count())
    if not add_blamed(layout, wafer, exits, edit group) { return none }
    followed += 1
  }

  proof shut_group_is_trap(layout, group, exits)
  group
}

// Adds those that shut a wafer's exits to a group. Returns false if it has one that isn't shut.
fn add_blamed(layout: Layout, wafer: Size, exits: [Exit], edit group: List<Size>) -> Bool {
  proved require are_all_exits(layout, exits)
  proved require are_inside(layout, group) and group.all_distinct(it => Int(it))
  claim are_inside(layout, group)
    and group.all_distinct(it => Int(it))
    and group.starts_with(old group)
  claim if result { is_shut_in(wafer, group, exits) }

  for exit in exits {
    if exit.hop.wafer != wafer { continue }
    for other in (exit.shut_by else return false) {
      if not group.has(other) { group.push(other) }
    }
  }

  true
}

spec fn is_shut_in(wafer: Size, group: [Size], exits: [Exit]) -> Bool {
  every exit in exits {
    if exit.hop.wafer == wafer {
      exit.shut_by is some(by) and every other in by { group.has(other) }
    }
  }
}
