// A page of the score. Each street has a staff, with a line for each of its crossings in the order
// that a car meets them. Notes ahead of the playhead are a forecast, so an edit shows at once.
import ./performance { steps_per_page }
import ./player
import ./score { Note }
import ./selection
import ./signal { steps_per_bar, steps_per_beat }
import ./song_clock { bar_number }
import ./streets { Street }
import ./studio

pub view ScoreView() {
  live page_start = player.show.page_start()
  live played_steps = max(player.playhead, F64(player.show.start)) - F64(@page_start)
  live played_percent = 100.0 * @played_steps / F64(steps_per_page)

  <section class="score" aria-label="Score">
    <div class="bars">
      for step in @page_start..@page_start + steps_per_page by steps_per_bar { <Bar step={step}/> }
    </div>
    for street in Street.all {
      <Staff street={street} notes={player.page.filter(note => note.street == street)}/>
    }
    <div class="sweep">
      <div class="playhead" style.translate="{@played_percent - 100.0}%"></div>
    </div>
  </section>
}

view Bar(step: Size) {
  live beginning = player.show.beginning_on(studio.groove, step, player.is_looping)

  <div class.begins={@beginning is not none}>
    <span>"Bar {bar_number(step)}"</span>
    if @beginning is some(place) { <b>"Section {place + 1}"</b> }
  </div>
}

view Staff(street: Street, notes: [Note]) {
  live lines = street.crossings()

  <div
    class="staff street-{street.name}"
    class.selected={selection.route == street}
    class.silenced={not player.is_heard(street)}
    style.flex-grow={@lines.size}
    role="presentation"
    on.click={selection.select_route(street)}
  >
    <span class="instrument">{player.section.stream(street).vehicle.instrument}</span>
    <svg
      viewBox="0 -0.3 {steps_per_page} {F64(@lines.size) + 0.6}"
      preserveAspectRatio="none"
      role="img"
      aria-label="{street.title} plays {notes.size.with_noun("note", "notes")}"
    >
      for step in 0..steps_per_page by steps_per_beat {
        <line
          class.bar={step % steps_per_bar == 0}
          x1={step}
          x2={step}
          y1="-1"
          y2={@lines.size + 1}
        />
      }
      for note in notes key (note.step, note.crossing) {
        <rect
          class.dimmed={player.is_muted(note)}
          x={note.step % steps_per_page}
          y={@lines.find(note.crossing)}
          width="0.84"
          height="0.9"
          rx="0.2"
          ry="0.4"
        />
      }
    </svg>
  </div>
}
