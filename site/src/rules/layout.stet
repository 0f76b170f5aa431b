// Where every wafer is, with no clock. The real run and the look-ahead's imagined ones are both
// made of layouts, so neither can put two wafers in a chamber.
import ./tool { Place, Tool, max_moves }

// A move, without its times.
pub data Hop { wafer: Size, to: Place }

pub fn Hop.new(wafer: Size, to: Place) -> Hop { Hop { wafer, to } }

// `stages` counts the moves that each wafer has made along its route, and `places` says where the
// last of them left it.
pub type Layout {
  pub readonly routes: Frozen<List<List<List<Place>>>>,
  pub readonly stages: List<Size>,
  pub readonly places: List<Place>,
}
  claim @stages.size == @routes.size and @places.size == @routes.size
  claim @routes.sum(route => route.size) <= max_moves
  claim every wafer in 0..@stages.size { @stages[wafer] <= @routes[wafer].size }
  claim every wafer in 0..@stages.size { is_route(@routes[wafer]) }
  // A wafer is only ever in a place that its step lists.
  claim every wafer in 0..@stages.size {
    is_on_route(@routes[wafer], @stages[wafer], @places[wafer])
  }
  // Wafers enter in the lot's order.
  claim every later in 0..@stages.size {
    every earlier in 0..later { @stages[later] == 0 or @stages[earlier] > 0 }
  }
  // A chamber never holds two wafers.
  claim every a in 0..@stages.size {
    every b in 0..@stages.size {
      if a != b and @places[a] is :chamber(_) { @places[a] != @places[b] }
    }
  }

// A route goes through one step or more, each in a chamber, and then to the unload port.
spec fn is_route(route: [List<Place>]) -> Bool {
  route.size > 1 and route[route.size - 1] == [:unload_port] and every at in 0..route.size - 1 {
    route[at].size > 0 and every place in route[at] { place is :chamber(_) }
  }
}

spec fn is_on_route(route: [List<Place>], stage: Size, place: Place) -> Bool {
  if stage == 0 { place == :load_port } else { route[stage - 1].has(place) }
}

// Every wafer starts in the load port.
pub fn Layout.new(tool: Tool) -> Layout {
  claim result.stages.size == tool.lot.size
  claim every wafer in 0..tool.lot.size {
    result.stages[wafer] == 0 and result.routes[wafer] == tool.recipe_of(wafer).route()
  }

  routes = tool.lot.map(recipe => tool.recipes[recipe].route())
  Layout {
    routes: Frozen.of(routes),
    stages: List.filled(tool.lot.size, Size(0)),
    places: List.filled(tool.lot.size, Place.load_port),
  }
}

pub fn Layout.wafer_count(self) -> Size { @stages.size }

pub fn Layout.place(self, wafer: Size) -> Place { @places[wafer] }

// These are in order of preference, and there are none once the wafer has finished.
pub fn Layout.next_places(self, wafer: Size) -> [Place] {
  if @stages[wafer] < @routes[wafer].size { @routes[wafer][@stages[wafer]] } else { [] }
}

// Each move that these wafers could want next, whether or not there's room.
pub fn Layout.hops_of(self, wafers: [Size]) -> List<Hop> {
  proved require every wafer in wafers { wafer < @wafer_count() }
  claim every hop: Hop {
    result.has(hop) == (wafers.has(hop.wafer) and @next_places(hop.wafer).has(hop.to))
  }

  var hops = List<Hop>()
  for wafer in wafers {
    for to in @next_places(wafer) { hops.push(Hop(wafer, to)) }
  }

  hops
}

pub fn Layout.has_choice(self, wafer: Size) -> Bool { @next_places(wafer).size > 1 }

pub fn Layout.road_ahead(self, wafer: Size) -> [List<Place>] { @routes[wafer][@stages[wafer]..] }

pub fn Layout.is_inside(self, wafer: Size) -> Bool {
  claim result == (wafer < @stages.size and 0 < @stages[wafer] < @routes[wafer].size)

  wafer < @wafer_count() and @place(wafer) is :chamber(_)
}

pub fn Layout.is_empty(self) -> Bool {
  claim result == every wafer in 0..@wafer_count() { not @is_inside(wafer) }

  for wafer in 0..@wafer_count() {
    if @is_inside(wafer) { return false }
  }

  true
}

pub spec fn Layout.is_finished(self) -> Bool {
  every wafer in 0..@wafer_count() { @place(wafer) == :unload_port }
}

pub fn Layout.wafers_inside(self) -> List<Size> {
  claim every wafer: Size { result.has(wafer) == @is_inside(wafer) }

  var inside = List<Size>()
  for wafer in 0..@wafer_count() {
    if @is_inside(wafer) { inside.push(wafer) }
  }

  inside
}

pub fn Layout.count_at(self, place: Place) -> Size {
  claim (result == @wafer_count()) == every wafer in 0..@wafer_count() { @place(wafer) == place }

  List.filled_by(@wafer_count(), wafer => @place(wafer)).count(it => it == place)
}

// The wafer that fills a place. A port has room for the whole lot, so none fills that.
pub fn Layout.occupant(self, place: Place) -> Size? {
  claim if result is some(wafer) { @is_inside(wafer) and @place(wafer) == place }
  claim every wafer in 0..@wafer_count() {
    if @is_inside(wafer) and @place(wafer) == place { result == some(wafer) }
  }

  :chamber(wanted) = place else return none
  for wafer, held in @places {
    if held is :chamber(chamber) and chamber == wanted { return wafer }
  }

  none
}

// The other wafer that's in a move's way. A wafer's own chamber isn't full to it, since the arm
// lifts it out and puts it back.
pub fn Layout.blocker(self, hop: Hop) -> Size? {
  occupant = try @occupant(hop.to)
  if occupant == hop.wafer { none } else { occupant }
}

// A wafer can't leave the load port before the one that's ahead of it in the lot.
pub fn Layout.can_move(self, hop: Hop) -> Bool {
  // The other claims all rest on this function, so here it's checked against the routes themselves.
  claim result
    == (hop.wafer < @stages.size
      and @stages[hop.wafer] < @routes[hop.wafer].size
      and @routes[hop.wafer][@stages[hop.wafer]].has(hop.to)
      and (every earlier in 0..hop.wafer { @stages[earlier] > 0 })
      and every other in 0..@stages.size {
        if other != hop.wafer and 0 < @stages[other] < @routes[other].size {
          @places[other] != hop.to
        }
      })

  hop.wafer < @wafer_count()
    and (hop.wafer == 0 or @stages[hop.wafer - 1] > 0)
    and @next_places(hop.wafer).has(hop.to)
    and @blocker(hop) is none
}

// The wafer's move to the first of its next places that it can go to.
pub fn Layout.first_move(self, wafer: Size) -> Hop? {
  require wafer < @wafer_count()
  claim if result is some(hop) { hop.wafer == wafer and @can_move(hop) }
  claim every hop: Hop {
    if hop.wafer == wafer and @can_move(hop) { result is not none }
  }

  for to in @next_places(wafer) {
    if @can_move(Hop(wafer, to)) { return Hop(wafer, to) }
  }

  none
}

// Each move takes one from this, so no run or trial can go on for ever.
pub spec fn Layout.moves_left(self) -> Int {
  claim 0 <= result <= max_moves

  @routes.sum(route => route.size) - @stages.sum()
}

// The layout once a wafer has been carried to one of its next places.
pub fn Layout.after(self, hop: Hop) -> Layout {
  require @can_move(hop)
  claim result.routes == @routes and result.moves_left() == @moves_left() - 1
  claim every other in 0..@wafer_count() {
    result.stages[other] == @stages[other] + if other == hop.wafer { 1 } else { 0 }
  }

  claim every other in 0..@wafer_count() {
    result.places[other] == if other == hop.wafer { hop.to } else { @places[other] }
  }

  var stages = copy @stages, places = copy @places
  stages[hop.wafer] += 1
  places[hop.wafer] = hop.to
  Layout { routes: @routes, stages, places }
}
