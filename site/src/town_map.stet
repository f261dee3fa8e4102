// The map, with the playing section's lights and its cars. A pointer can select things here, and
// the panel beside it has the same choices for a keyboard.
import icons { Icon }
import ./car_shape { CarShape }
import ./geometry { center_of, line_start, map_height, map_width, middle_line, pose_on }
import ./music { pitch_name }
import ./player
import ./scenery { Scenery }
import ./selection
import ./signal { phase_of, steps_per_bar }
import ./streets { Crossing, Street }
import ./studio
import ./wave { is_wave, shortest_green }

// A note's ring spreads for this many steps.
const ripple_steps = 4.0

pub view TownMap() {
  <svg class="map" viewBox="0 0 {map_width} {map_height}" role="img" aria-label="The street map">
    <Scenery/>
    for street in Street.all { <Curb street={street}/> }
    for street in Street.all { <Road street={street}/> }
    for street in Street.all {
      if is_wave(player.section, street) { <Wave street={street}/> }
    }
    for crossing in Crossing.all { <Junction crossing={crossing}/> }
    <Ripples/>
    <Cars/>
  </svg>
}

view Curb(street: Street) {
  <path
    class="curb street-{street.name}"
    class.selected={selection.route == street}
    d={middle_line(street)}
  />
}

data Sign { x: F64, y: F64, arrow: Literal }

table sign_of(street: Street) -> Sign {
  :main   => Sign { x: 0.5, y: 3.45, arrow: "→" }
  :harbor => Sign { x: 26.6, y: 0.95, arrow: "↓" }
  :garden => Sign { x: 0.5, y: 13.45, arrow: "→" }
  :depot  => Sign { x: 6.5, y: 0.95, arrow: "↓" }
  :mill   => Sign { x: 14.6, y: 18.4, arrow: "↑" }
}

view Road(street: Street) {
  live sign = sign_of(street)
  live waiting = player.show.traffic.lane(street).waiting

  <g
    class="road street-{street.name}"
    role="presentation"
    on.click={selection.select_route(street)}
  >
    <path class="asphalt" d={middle_line(street)}/>
    <path class="studs" d={middle_line(street)}/>
    <text x={@sign.x} y={@sign.y}>
      "{street.title} {@sign.arrow}"
      if @waiting > 0 { <tspan class="backlog">" +{@waiting}"</tspan> }
    </text>
  </g>
}

// A band of green that rolls along the street once a bar. Every light opens to a car inside it.
view Wave(street: Street) {
  live width = shortest_green(player.section, street)
  live front = player.playhead - F64(player.section.stream(street).first) + 0.5

  <path
    class="wave street-{street.name}"
    d={middle_line(street)}
    pathLength={street.length + 2}
    stroke-dasharray="{@width} {steps_per_bar - @width}"
    stroke-dashoffset={line_start - (@front - F64(@width))}
  />
}

view Junction(crossing: Crossing) {
  live center = center_of(crossing)

  <g
    class="junction at-{crossing.name}"
    class.selected={selection.crossing == crossing}
    role="presentation"
    on.click={selection.select_crossing(crossing)}
  >
    <rect class="box" x={@center.x - 0.55} y={@center.y - 0.55} width="1.1" height="1.1"/>
    <g transform="translate({@center.x + 1.95} {@center.y - 1.95})"><Dial crossing={crossing}/></g>
    <Lamp crossing={crossing} street={crossing.east_west}/>
    <Lamp crossing={crossing} street={crossing.north_south}/>
  </g>
}

view Lamp(crossing: Crossing, street: Street) {
  live is_green = player.show.traffic.is_green(crossing, street)

  <g
    class="lamp street-{street.name}"
    class.green={@is_green}
    transform={pose_on(street, F64(crossing.cell_on(street))).transform()}
  >
    <rect x="-0.57" y="-0.5" width="0.12" height="1" rx="0.05"/>
    <circle class="halo" cx="-0.95" cy="0.95" r="0.36"/>
    <circle cx="-0.95" cy="0.95" r="0.22"/>
    // The mark tells the two colors apart for someone who can't.
    <path class="mark" d={if @is_green { "M-1 .84L-.88 .95L-1 1.06" } else { "M-.95 .83V1.07" }}/>
  </g>
}

// A clock face of one bar, with an arc for each street's green, round the crossing's pitch.
view Dial(crossing: Crossing) {
  live hand = 360.0 * (F64(phase_of(player.show.step())) + 0.5) / F64(steps_per_bar)

  <circle class="face" r="1.02"/>
  for street in [crossing.east_west, crossing.north_south] {
    green = player.section.green(crossing, street)
    <circle
      class="arc street-{street.name}"
      r="0.78"
      pathLength={steps_per_bar}
      stroke-dasharray="{green.length} {steps_per_bar}"
      transform="rotate({360.0 * F64(green.start) / F64(steps_per_bar) - 90.0})"
    />
  }
  <circle class="hand" cy="-0.78" r="0.14" transform="rotate({@hand})"/>
  <text class="pitch" y="0.18">
    {pitch_name(player.section.pitch(crossing, studio.groove.key))}
  </text>
  if player.section.is_pinned(crossing) {
    <g class="pin" transform="translate(1.75 0)">
      <circle r="0.48"/>
      <g transform="scale(0.03) translate(-12 -12)">
        <Icon name={icons.pin} width="24" height="24"/>
      </g>
    </g>
  }
}

view Ripples() {
  live recent = player.show.played.filter(
    note => note.step >= player.show.start and F64(player.show.step() - note.step) <= ripple_steps
  )

  for note in @recent key (note.step, note.crossing) {
    age = (player.playhead - F64(note.step)) / ripple_steps
    if age < 0.0 { continue }
    center = center_of(note.crossing)
    <circle
      class="ripple street-{note.street.name}"
      cx={center.x}
      cy={center.y}
      r={0.5 + 1.3 * age.sqrt()}
      opacity={(1.0 - age) * (1.0 - age)}
    />
  }
}

view Cars() {
  for car in player.show.movements key (car.street, car.number) {
    <g class="car street-{car.street.name}" transform={car.pose(player.progress).transform()}>
      if car.is_standing {
        <ellipse class="brake-glow" cx="-0.4" rx="0.14" ry="0.27"/>
      } else {
        <path class="beam" d="M.35 -.16L1.1 -.36Q1.25 0 1.1 .36L.35 .16Z"/>
      }
      <CarShape vehicle={car.vehicle}/>
    </g>
  }
}
