// The tool, seen from above.
import ../picture/arrows { Arrow, arrow_for }
import ../picture/geometry { Spot, station_radius, wafer_radius }
import ../rules/tool { Place }
import ../session
import ../words { place_name, wafer_name }

pub view Stage() {
  <svg class="stage" viewBox="-400 -320 800 622" role="img" aria-label="The tool, seen from above">
    <polygon
      class="hub"
      points={geometry.hub_corners(session.tool).map(it => it.text()).join(" ")}
    />
    <Port place={:load_port}/>
    <Port place={:unload_port}/>
    for chamber in 0..session.tool.chambers.size { <Chamber chamber={chamber}/> }
    for arrow in real_arrows() { <ArrowMark arrow={arrow}/> }
    for wafer in 0..session.tool.lot.size {
      <Wafer wafer={wafer} spot={geometry.spot_of(session.tool, session.layout, wafer)}/>
    }
  </svg>
}

fn real_arrows() -> List<Arrow> {
  var shown =
    session.refusals[session.turn].map(wafer => arrow_for(session.layout, wafer, :refused))
  if session.next_move is some(move) and move.permit != :forced {
    shown.push(arrow_for(session.layout, move.wafer, :allowed))
  }

  shown
}

view ArrowMark(arrow: Arrow) {
  curve = arrow.curve(session.tool)

  <g class="arrow {arrow.meaning.name}">
    <title>
      "{wafer_name(arrow.wafer)} {arrow.meaning.name}: {words.transfer(session.tool, arrow.from, arrow.to)}"
    </title>
    <path class="shaft" d={curve.path}/>
    <path
      class="head"
      d="M-3-10 16 0-3 10z"
      transform="translate({curve.tip.text()}) rotate({curve.heading})"
    />
    if arrow.meaning == :refused {
      <g class="cross" transform="translate({curve.middle.text()})">
        <circle r="13"/>
        <path d="M-5-5 5 5M5-5-5 5"/>
      </g>
    }
  </g>
}

view Port(place: Place) {
  <Station place={place} status="">
    side = 2.0 * station_radius
    <rect
      class="housing"
      x={-station_radius}
      y={-station_radius}
      width={side}
      height={side}
      rx="14"
    />
  </Station>
}

view Chamber(chamber: Size) {
  <Station place={:chamber(chamber)} status="">
    <circle class="housing" r={station_radius}/>
  </Station>
}

view Station(place: Place, status: Str, children: view()) {
  (caption, anchor) = geometry.caption_of(session.tool, place)

  <g class="station" transform="translate({geometry.center_of(session.tool, place).text()})">
    <rect
      class="gate"
      transform="rotate({geometry.angle_of(session.tool, place)})"
      x={geometry.hub_radius - geometry.station_distance}
      y="-32"
      width="44"
      height="64"
    />
    children()
    <g transform="translate({caption.text()})" text-anchor={anchor.name}>
      <text class="name">{place_name(session.tool, place)}</text>
      <text class="activity" dy="1.3em">{status}</text>
    </g>
  </g>
}

view Wafer(wafer: Size, spot: Spot) {
  <g
    class="wafer recipe-{session.tool.lot[wafer]}"
    style.transform="translate({spot.center.x}px, {spot.center.y}px) scale({spot.scale})"
  >
    <circle r={wafer_radius}/>
    <path
      class="dies"
      d="M-20-26v52M-7-32v64M7-32v64M20-26v52M-26-20h52M-32-7h64M-32 7h64M-26 20h52"
    />
    <text dy="0.35em">{wafer_name(wafer)}</text>
  </g>
}
