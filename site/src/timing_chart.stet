// One bar of each light on the selected route, with the moment that a lone car gets there.
import icons { Icon }
import ./band { Grip, end_of, spans }
import ./edits
import ./history
import ./music { pitch_name }
import ./player
import ./press { Ending, follow_press }
import ./section { Green }
import ./selection
import ./signal { phase_of, steps_per_bar, steps_per_beat }
import ./studio
import ./wave { Passage, lone_trip }
import ./streets { Street }

pub view TimingChart() {
  <div class="timing">
    <div class="ruler" aria-hidden="true">
      for step in 0..steps_per_bar by steps_per_beat { <span>{step + 1}</span> }
    </div>
    for passage in lone_trip(selection.section, selection.route)
        key (selection.route, passage.crossing) {
      crossing = passage.crossing
      is_pinned = selection.section.is_pinned(crossing)
      <button
        class="plain"
        aria-label={crossing.title()}
        aria-description={if is_pinned { "Pinned" } else { none }}
        aria-pressed={selection.crossing == crossing}
        on.click={selection.select_crossing(crossing)}
      >
        if is_pinned { <span class="pin"><Icon name={icons.pin}/></span> }
        <span class="name street-{crossing.other_street(selection.route).name}">
          {crossing.other_street(selection.route).short_title}
        </span>
        <span>{pitch_name(selection.section.pitch(crossing, studio.groove.key))}</span>
      </button>
      <Strip key={selection.place} street={selection.route} passage={passage}/>
    }
  </div>
  <small class="muted">
    "Drag a green to move it, or its end to stretch it. ● is the lone car."
  </small>
}

data Drag { grip: Grip, original: Green }

fn position_of(event: PointerEvent) -> F64 { event.x * F64(steps_per_bar) / event.width }

view Strip(street: Street, passage: Passage) {
  live press = follow_press(on.grab: pick_up(value), on.drag: drag_to(value), on.end: drop(value))
  var drag: Drag? = none
  live green = selection.section.green(passage.crossing, street)
  live is_pinned = selection.section.is_pinned(passage.crossing)

  fn set_green(changed: Green) {
    edits.adjust_section(it => it.set_green(passage.crossing, street, changed))
  }

  fn pick_up(start: PointerEvent) {
    selection.select_crossing(passage.crossing)
    if not @is_pinned {
      @drag = Drag { grip: Grip(@green, position_of(start)), original: @green }
    }
  }

  fn drag_to(event: PointerEvent) {
    if @drag is some(drag) { set_green(drag.grip.dragged_to(position_of(event))) }
  }

  fn drop(ending: Ending) {
    ended = @drag.take() else return
    if ending == :canceled { set_green(ended.original) }
    history.settle()
  }

  <svg
    class="strip of-{passage.crossing.name}"
    class.pinned={@is_pinned}
    viewBox="0 0 {steps_per_bar} 1.6"
    role="img"
    aria-label="Green from step {@green.start + 1} for {@green.length}"
    on.pointerdown={if event.button == 0 and not @press.is_down { @press.start(event) }}
    on.pointermove={@press.move(event)}
    on.pointerup={if @press.is_by(event) { @press.lift(event) }}
    on.pointercancel={if @press.is_by(event) { @press.cancel() }}
    on.touchstart={@press.touch(event)}
  >
    <Band green={@green}/>
    <rect class="now" x={phase_of(player.show.step())} width="1" height="1.6"/>
    for i, span in spans(phase_of(passage.due), passage.wait) key i {
      <rect class="wait" x={span.from} y="0.74" width={span.length} height="0.12"/>
    }
    <circle class="lone-car" cx={F64(phase_of(passage.due)) + 0.3} cy="0.8" r="0.3"/>
  </svg>
}

view Band(green: Green) {
  for i, span in spans(green.start, green.length) key i {
    <rect class="go" x={span.from} width={span.length} height="1.6"/>
  }
  for step in 1..steps_per_bar {
    <line class.beat={step % steps_per_beat == 0} x1={step} x2={step} y2="1.6"/>
  }
  <rect class="handle" x={F64(end_of(green)) - 0.34} y="0.2" width="0.3" height="1.2" rx="0.15"/>
}
