// The tool, seen from above.
import ../names { drawn_place_name, mended }
import ../picture/arrows { Arrow }
import ../picture/geometry { Point, Spot, half_width, station_radius, wafer_radius }
import ../picture/labels { Label, label_for, line_height }
import ../picture/scene { Activity, real_scene, trial_scene }
import ../rules/tool { Place }
import ../session
import ../words { seconds, wafer_name }
import ./arm { Arm }

pub view Stage() {
  live shown = if session.open_trial is some(open) {
    trial_scene(session.tool, session.layout, open.trial, open.at)
  } else {
    real_scene(session.run, session.turn, session.phase, session.refusals[session.turn])
  }

  live corners = geometry.hub_corners(session.tool).map(corner => corner.text()).join(" ")

  <svg
    class="stage"
    class.short-names={session.tool.chambers.all(name => name.char_count() <= 8)}
    class.imagined={session.open_trial is not none}
    viewBox="{-half_width} -320 {2.0 * half_width} 622"
    role="img"
    aria-label="The tool, seen from above"
  >
    <polygon class="hub" points={@corners}/>
    <Port place={:load_port} status="{@shown.layout.count_at(:load_port)} to go"/>
    <Port place={:unload_port} status="{@shown.layout.count_at(:unload_port)} finished"/>
    for chamber, activity in @shown.activities key chamber {
      <Chamber
        chamber={chamber}
        activity={activity}
        is_in_circle={@shown.is_in_circle(:chamber(chamber))}
      />
    }
    if @shown.pose is some(pose) { <Arm pose={pose}/> }
    for at, arrow in @shown.arrows key at { <ArrowMark arrow={arrow}/> }
    for wafer, spot in @shown.spots key wafer { <Wafer wafer={wafer} spot={spot}/> }
  </svg>
}

view ArrowMark(arrow: Arrow) {
  curve = arrow.curve(session.tool)

  <g class="arrow {arrow.meaning.name}">
    <title>
      "{wafer_name(arrow.wafer)} {arrow.meaning.name}: {words.transfer(session.tool, arrow.from, arrow.to)}"
    </title>
    <path class="shaft" d={curve.path}/>
    <path
      class="head"
      d="M-3-10 16 0-3 10z"
      transform="translate({curve.tip.text()}) rotate({curve.heading})"
    />
    if arrow.meaning == :refused {
      <g class="cross" transform="translate({curve.middle.text()})">
        <circle r="13"/>
        <path d="M-5-5 5 5M5-5-5 5"/>
      </g>
    }
  </g>
}

view Port(place: Place, status: Str) {
  <Station place={place} status={[status]}>
    side = 2.0 * station_radius
    <rect
      class="housing"
      x={-station_radius}
      y={-station_radius}
      width={side}
      height={side}
      rx="14"
    />
  </Station>
}

view Chamber(chamber: Size, activity: Activity, is_in_circle: Bool) {
  <Station
    place={:chamber(chamber)}
    status={describe(activity, is_in_circle)}
    class.blocked={activity is :blocked(_)}
    class.in-circle={is_in_circle}
  >
    <circle class="housing" r={station_radius}/>
    if activity is :working(_, share) {
      <circle
        class="progress"
        r={station_radius}
        pathLength="1"
        stroke-dasharray="{share} 1"
        transform="rotate(-90)"
      />
    }
  </Station>
}

fn describe(activity: Activity, is_in_circle: Bool) -> List<Text> {
  match activity {
    :empty => ["empty"]
    :transfer => ["transfer"]
    :bound_for(places) if places.has(:unload_port) => ["can leave"]
    :bound_for(places) => List.filled_by(places.size, at => {
      "{if at == 0 { "needs" } else { "or" }} {drawn_place_name(session.tool, places[at])}"
    })
    :working(left, _) => ["{seconds(left)} left"]
    :blocked(_) if is_in_circle => ["blocked for good"]
    :blocked(since) => ["blocked {seconds(since)}"]
  }
}

view Station(place: Place, status: [Text], children: view(), ...g) {
  (caption, _) = geometry.caption_of(session.tool, place)
  name = label_for(session.tool, place, :title, [drawn_place_name(session.tool, place)])
  doing = label_for(session.tool, place, :status, status)

  <g class="station" transform="translate({geometry.center_of(session.tool, place).text()})" ...>
    <rect
      class="gate"
      transform="rotate({geometry.angle_of(session.tool, place)})"
      x={geometry.hub_radius - geometry.station_distance}
      y="-32"
      width="44"
      height="64"
    />
    children()
    <g transform="translate({Point { ..caption, y: caption.y - doing.rise }.text()})">
      <Lines class="name" label={name} top={-line_height * F64(name.lines.size - 1)}/>
      <Lines class="activity" label={doing} top={1.3}/>
    </g>
  </g>
}

// `top` is the first line's baseline, in ems.
view Lines(label: Label, top: F64, ...text) {
  <text text-anchor={label.anchor.name} style.--max-size="{label.max_size}px" ...>
    for at, line in label.lines key at {
      <tspan x={label.x} y="{top + line_height * F64(at)}em">{mended(line)}</tspan>
    }
  </text>
}

view Wafer(wafer: Size, spot: Spot) {
  <g
    class="wafer recipe-{session.tool.lot[wafer]}"
    style.transform="translate({spot.center.x}px, {spot.center.y}px) scale({spot.scale})"
  >
    <circle r={wafer_radius}/>
    <path
      class="dies"
      d="M-20-26v52M-7-32v64M7-32v64M20-26v52M-26-20h52M-32-7h64M-32 7h64M-26 20h52"
    />
    <text dy="0.35em">{wafer_name(wafer)}</text>
  </g>
}
