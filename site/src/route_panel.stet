// The panel that edits the selected route in the selected section: its lights, one crossing in
// detail, and its cars.
import icons { Icon }
import widgets/tabs
import ./car_shape { CarShape }
import ./controls { Switch }
import ./edits
import ./music { highest_degree, pitch_name }
import ./player
import ./section { Green, Stream, longest_interval, shortest_interval }
import ./selection
import ./signal { longest_green, steps_per_bar }
import ./slider { Slider }
import ./streets { Crossing, Street }
import ./studio
import ./timing_chart { TimingChart }
import ./vehicle { Vehicle }
import ./wave { bottleneck, is_wave, lone_trip, pins_in_the_way, stop_count }

pub view RoutePanel() {
  <aside class="panel street-{selection.route.name}" aria-label="Route">
    <tabs.Tabs
      id="routes"
      aria-label="Routes"
      items={Street.all}
      selected={selection.route}
      on.select={selection.select_route(value)}
    >
      view label(street) { <RouteLabel street={street}/> }
    </tabs.Tabs>
    <tabs.Panel id="routes">
      <Lights street={selection.route}/>
      <CrossingDetail crossing={selection.crossing} street={selection.route}/>
      <Cars street={selection.route}/>
      <Warnings street={selection.route}/>
    </tabs.Panel>
  </aside>
}

view RouteLabel(street: Street) {
  live stream = selection.section.stream(street)

  <svg
    class="car street-{street.name}"
    class.closed={not @stream.is_open}
    viewBox="-0.45 -0.3 0.9 0.6"
    aria-hidden="true"
  >
    <CarShape vehicle={@stream.vehicle}/>
  </svg>
  {street.short_title}
}

view Lights(street: Street) {
  <section>
    <header>
      <h2>{street.title}</h2>
      if player.place != selection.place {
        <p class="elsewhere">"Section {player.place + 1} is playing"</p>
      }
      <Switch name="Solo" is_on={player.is_solo} on.switch={player.set_solo(value)}/>
    </header>
    <TimingChart/>
    <Verdict street={street}/>
    <div class="actions">
      <button
        class="primary"
        disabled={
          is_wave(selection.section, street)
            or not pins_in_the_way(selection.section, street).is_empty()
        }
        on.click={edits.make_wave()}
      >
        <Icon name={icons.waves}/>"Make a green wave"
      </button>
      <button on.click={player.toggle_lone_car()}>
        if player.has_lone_car { "Back to the traffic" } else { "Send a lone car" }
      </button>
    </div>
  </section>
}

view Verdict(street: Street) {
  live trip = lone_trip(selection.section, street)
  live stops = stop_count(@trip)
  live delay = @trip.sum(passage => passage.wait).with_noun("step", "steps")

  <p class="verdict" class.flowing={@stops == 0} role="status">
    if @stops == 0 {
      "A lone car rolls through all {@trip.size} lights."
    } else {
      "A lone car stops at {@stops} of {@trip.size} lights, for {@delay}."
    }
  </p>
}

view CrossingDetail(crossing: Crossing, street: Street) {
  live green = selection.section.green(crossing, street)
  live is_pinned = selection.section.is_pinned(crossing)

  fn set_green(changed: Green) {
    edits.adjust_section(it => it.set_green(crossing, street, changed))
  }

  <section class="crossing">
    <header>
      <h3>{crossing.title()}</h3>
      <Switch
        name="Pin"
        is_on={@is_pinned}
        on.switch={edits.change_section(it => it.is_pinned(crossing) = value)}
      />
    </header>
    <Slider
      name="Pitch"
      reading={pitch_name(selection.section.pitch(crossing, studio.groove.key))}
      position={selection.section.degree(crossing)}
      low={0}
      high={highest_degree}
      on.slide={
        edits.adjust_section(it => it.degree(crossing) = value)
        player.audition()
      }
    />
    <Slider
      name="Green from"
      reading="step {@green.start + 1}"
      position={@green.start + 1}
      low={1}
      high={steps_per_bar}
      disabled={@is_pinned}
      on.slide={set_green(Green { ..@green, start: value - 1 })}
    />
    <Slider
      name="Green for"
      reading={@green.length.with_noun("step", "steps")}
      position={@green.length}
      low={1}
      high={longest_green}
      disabled={@is_pinned}
      on.slide={set_green(Green { ..@green, length: value })}
    />
  </section>
}

view Cars(street: Street) {
  live stream = selection.section.stream(street)

  <section class="cars">
    <header>
      <h3>"Traffic"</h3>
      <Switch
        name="Mute"
        is_on={@stream.is_muted}
        on.switch={edits.change_section(it => it.stream(street).is_muted = value)}
      />
      <Switch
        name="Send cars"
        is_on={@stream.is_open}
        on.switch={edits.change_section(it => it.stream(street).is_open = value)}
      />
    </header>
    <label class="slider">
      <span>"Kind"</span>
      <select
        value={@stream.vehicle}
        on.change={edits.change_section(it => it.stream(street).vehicle = value)}
      >
        for kind in Vehicle.all {
          <option value={kind.name}>"{kind.title}: {kind.instrument}"</option>
        }
      </select>
    </label>
    <Slider
      name="One every"
      reading="{@stream.interval} steps"
      position={@stream.interval}
      low={shortest_interval}
      high={longest_interval}
      on.slide={edits.adjust_section(it => it.stream(street).interval = value)}
    />
    <Slider
      name="First car on"
      reading="step {@stream.first + 1}"
      position={@stream.first + 1}
      low={1}
      high={steps_per_bar}
      on.slide={edits.adjust_section(it => it.stream(street).first = value - 1)}
    />
  </section>
}

// These come last, so that a control doesn't move while it's being dragged.
view Warnings(street: Street) {
  live waiting = player.show.traffic.lane(street).waiting
  live to_unpin = pins_in_the_way(selection.section, street).map(it => it.title())

  <div class="warnings">
    <div role="status">
      if bottleneck(selection.section, street) is some(narrow) {
        <p class="bottleneck">
          "Groups may split at {narrow.crossing.title()}, which is green for "
          "{narrow.length.with_noun("step", "steps")} against {narrow.first_length} at the first light."
        </p>
      }
      if not @to_unpin.is_empty() {
        <p class="blocked">"To make a green wave, unpin {@to_unpin.join(", ")}."</p>
      }
    </div>
    if @waiting > 0 {
      <p class="jam">
        "{@waiting.with_noun("car is", "cars are")} queued off the map. Lengthen a green, or send fewer. "
        "Start over brings fresh traffic."
      </p>
    }
  </div>
}
