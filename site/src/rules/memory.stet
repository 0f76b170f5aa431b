// The traps that the look-ahead has found, so that it needn't search any of them twice.
import ./layout { Layout }
import ./tool { Place }
import ./trap { are_inside, is_trap, like_wafers_are_trap }

// Wafers with the same route are alike to the search, so `kind` is the first wafer with this one's.
type Occupant { kind: Size, stage: Size, place: Place }

// A trap's wafers go in the order of their chambers. `sites` has each list of chambers in which a
// trap has been found, with the shortest first.
pub type Memory {
  routes: Frozen<List<List<List<Place>>>>,
  kinds: List<Size>,
  sites: List<List<Place>> = [],
  traps: Set<List<Occupant>> = Set(),
}
  claim @kinds.size == @routes.size
    and every wafer, kind in @kinds { kind < @routes.size and @routes[kind] == @routes[wafer] }
  claim every layout: Layout {
    every wafers: List<Size> {
      if layout.routes == @routes
          and are_inside(layout, wafers)
          and @traps.has(position_of(layout, wafers, @kinds)) {
        is_trap(layout, wafers)
      }
    }
  }

// A memory is of one lot, and serves for every layout of it.
pub fn Memory.new(layout: Layout) -> Memory {
  claim result.is_for(layout)

  kinds: List<Size> =
    layout.routes.map(route => layout.routes.find(route) else panic("it's in the list"))
  Memory { routes: layout.routes, kinds }
}

pub spec fn Memory.is_for(self, layout: Layout) -> Bool { @routes == layout.routes }

fn position_of(layout: Layout, wafers: [Size], kinds: [Size]) -> List<Occupant> {
  wafers.map(wafer => Occupant {
    kind: kinds[wafer],
    stage: layout.stages[wafer],
    place: layout.place(wafer),
  })
}

pub fn Memory.add(edit self, layout: Layout, trap: [Size]) {
  proved require @is_for(layout) and is_trap(layout, trap)
  claim @is_for(layout)

  wafers = by_chamber(layout, trap)
  position = position_of(layout, wafers, @kinds)
  prove is_trap(layout, wafers)
  prove every other: Layout {
    every twins: List<Size> {
      if other.routes == @routes
          and are_inside(other, twins)
          and position_of(other, twins, @kinds) == position {
        is_trap(other, twins)
      }
    }
  } by {
    like_wafers_are_trap(layout, wafers, other, twins)
  }

  @traps.add(position)
  site = wafers.map(wafer => layout.place(wafer))
  if not @sites.has(site) {
    @sites.push(site)
    @sites.sort_by(it => it.size)
  }
}

// This doesn't use `sorted_by`. Proving that its key never panics would rest on a claim of the
// library's that's only assumed, and so would nearly every proof of the look-ahead.
fn by_chamber(layout: Layout, wafers: [Size]) -> List<Size> {
  claim (every wafer in wafers { result.has(wafer) })
    and every wafer in result { wafers.has(wafer) }

  numbered = wafers.map(wafer => {
    :chamber(chamber) = layout.place(wafer) else panic("it isn't inside")
    (chamber, wafer)
  })

  numbered.sorted().map(((_, wafer)) => wafer)
}

// The wafers of the smallest trap in this layout that's known.
pub fn Memory.trap_in(self, layout: Layout) -> List<Size>? {
  proved require @is_for(layout)
  claim if result is some(wafers) { is_trap(layout, wafers) }

  for site in @sites {
    wafers = site.filter_map(place => layout.occupant(place))
    if wafers.size == site.size and @traps.has(position_of(layout, wafers, @kinds)) {
      return wafers
    }
  }

  none
}
