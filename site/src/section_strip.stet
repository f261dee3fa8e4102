// The strip of the song's sections, and the controls for the selected one.
import icons { Icon }
import ./player
import ./studio

pub view SectionStrip() {
  <section class="song" aria-label="Song">
    <div id="sections" role="group" aria-label="Sections">
      for place, bars in studio.groove.lengths() key place { <Tile place={place} bars={bars}/> }
    </div>
    <div class="group">
      <button class="small" on.click={player.play_from_here()}>"Play from here"</button>
      <label>
        <input
          type="checkbox"
          role="switch"
          checked={player.is_looping}
          on.change={player.set_looping(checked)}
        />
        "Loop"
      </label>
    </div>
  </section>
}

view Tile(place: Size, bars: Int) {
  live is_playing = player.place == place
  live length = bars.with_noun("bar", "bars")

  <button
    class="plain tile"
    aria-label="Section {place + 1}, {@length}"
    aria-pressed={studio.place == place}
    aria-current={@is_playing}
    on.click={player.pick_section(place)}
  >
    <span class="place">
      "{place + 1}" if @is_playing { <Icon name={icons.play}/> }
    </span>
    <span class="length">{@length}</span>
  </button>
}
