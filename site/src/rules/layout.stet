// Where every wafer is, with no clock. The real run and the look-ahead's imagined ones are both
// made of layouts, so neither can put two wafers in a chamber.
import ./tool { Place, Tool }

// `stages` counts the moves that each wafer has made along its route.
pub type Layout { pub readonly routes: Frozen<List<List<Place>>>, pub readonly stages: List<Size> }
  claim @stages.size == @routes.size
  claim every wafer in 0..@stages.size { @stages[wafer] <= @routes[wafer].size }
  claim every wafer in 0..@stages.size { is_route(@routes[wafer]) }
  // Wafers enter in the lot's order.
  claim every later in 0..@stages.size {
    every earlier in 0..later { @stages[later] == 0 or @stages[earlier] > 0 }
  }
  // A chamber never holds two wafers.
  claim every a in 0..@stages.size {
    every b in 0..@stages.size {
      if a != b and place_at(@routes[a], @stages[a]) is :chamber(_) {
        place_at(@routes[a], @stages[a]) != place_at(@routes[b], @stages[b])
      }
    }
  }

// A route goes through one chamber or more, and then to the unload port.
spec fn is_route(route: [Place]) -> Bool {
  route.size > 1
    and route[route.size - 1] == :unload_port
    and every at in 0..route.size - 1 { route[at] is :chamber(_) }
}

fn place_at(route: [Place], stage: Size) -> Place {
  if stage == 0 { :load_port } else { route[stage - 1] }
}

// Every wafer starts in the load port.
pub fn Layout.new(tool: Tool) -> Layout {
  claim result.stages.size == tool.lot.size
  claim every wafer in 0..tool.lot.size {
    result.stages[wafer] == 0 and result.routes[wafer] == tool.recipe_of(wafer).route()
  }

  routes = tool.lot.map(recipe => tool.recipes[recipe].route())
  Layout { routes: Frozen.of(routes), stages: List.filled(tool.lot.size, Size(0)) }
}

pub fn Layout.wafer_count(self) -> Size { @stages.size }

pub fn Layout.place(self, wafer: Size) -> Place { place_at(@routes[wafer], @stages[wafer]) }

// This is none once the wafer has finished.
pub fn Layout.next_place(self, wafer: Size) -> Place? { @routes[wafer].get(@stages[wafer]) }

pub fn Layout.road_ahead(self, wafer: Size) -> [Place] { @routes[wafer][@stages[wafer]..] }

pub fn Layout.is_inside(self, wafer: Size) -> Bool {
  claim result == (wafer < @stages.size and 0 < @stages[wafer] < @routes[wafer].size)

  wafer < @wafer_count() and @place(wafer) is :chamber(_)
}

pub fn Layout.is_empty(self) -> Bool {
  claim result == every wafer in 0..@wafer_count() { not @is_inside(wafer) }

  for wafer in 0..@wafer_count() {
    if @is_inside(wafer) { return false }
  }

  true
}

pub spec fn Layout.is_finished(self) -> Bool {
  every wafer in 0..@wafer_count() { @place(wafer) == :unload_port }
}

pub fn Layout.wafers_inside(self) -> List<Size> {
  claim every wafer: Size { result.has(wafer) == @is_inside(wafer) }

  var inside = List<Size>()
  for wafer in 0..@wafer_count() {
    if @is_inside(wafer) { inside.push(wafer) }
  }

  inside
}

pub fn Layout.count_at(self, place: Place) -> Size {
  claim (result == @wafer_count()) == every wafer in 0..@wafer_count() { @place(wafer) == place }

  List.filled_by(@wafer_count(), wafer => @place(wafer)).count(it => it == place)
}

// The wafer that fills a place. A port has room for the whole lot, so none fills that.
pub fn Layout.occupant(self, place: Place) -> Size? {
  claim if result is some(wafer) { @is_inside(wafer) and @place(wafer) == place }
  claim every wafer in 0..@wafer_count() {
    if @is_inside(wafer) and @place(wafer) == place { result == some(wafer) }
  }

  if place is not :chamber(_) { return none }
  for wafer in 0..@wafer_count() {
    if @place(wafer) == place { return wafer }
  }

  none
}

// The other wafer that's in the chamber which this one needs next. If a recipe has the same chamber
// twice running, the arm lifts the wafer out and puts it back, so nothing is in its way.
pub fn Layout.blocker(self, wafer: Size) -> Size? {
  occupant = try @occupant(try @next_place(wafer))
  if occupant == wafer { none } else { occupant }
}

// A wafer can't leave the load port before the one that's ahead of it in the lot.
pub fn Layout.can_move(self, wafer: Size) -> Bool {
  // The other claims all rest on this function, so here it's checked against the routes themselves.
  claim result
    == (wafer < @stages.size
      and @stages[wafer] < @routes[wafer].size
      and (every earlier in 0..wafer { @stages[earlier] > 0 })
      and every other in 0..@stages.size {
        if other != wafer and 0 < @stages[other] < @routes[other].size {
          @routes[other][@stages[other] - 1] != @routes[wafer][@stages[wafer]]
        }
      })

  wafer < @wafer_count()
    and (wafer == 0 or @stages[wafer - 1] > 0)
    and @next_place(wafer) is not none
    and @blocker(wafer) is none
}

// Each move takes one from this, so no run or trial can go on for ever.
pub spec fn Layout.moves_left(self) -> Int {
  claim result >= 0

  @routes.sum(route => route.size) - @stages.sum()
}

// The layout once a wafer has been carried to the next place on its route.
pub fn Layout.after(self, wafer: Size) -> Layout {
  require @can_move(wafer)
  claim result.routes == @routes and result.moves_left() == @moves_left() - 1
  claim every other in 0..@wafer_count() {
    result.stages[other] == @stages[other] + if other == wafer { 1 } else { 0 }
  }

  var stages = copy @stages
  stages[wafer] += 1
  Layout { routes: @routes, stages }
}
