// The strip of the song's sections, and the controls for the selected one.
import icons { Icon }
import ./controls { IconButton, Switch }
import ./groove { Arrangement }
import ./player
import ./section { longest_section }
import ./selection
import ./studio

pub view SectionStrip() {
  <section class="song" aria-label="Song">
    <div id="sections" role="group" aria-label="Sections">
      for place, bars in studio.groove.lengths() key place { <Tile place={place} bars={bars}/> }
    </div>
    <div class="group">
      <select
        aria-label="Section length"
        value={selection.section.bars}
        on.change={player.arrange(:set_length(value))}
      >
        for bars in 1..=longest_section {
          <option value={bars}>{bars.with_noun("bar", "bars")}</option>
        }
      </select>
      <Arrange name="Move the section earlier" arrangement={:move_earlier}>
        <Icon name={icons.arrow_left}/>
      </Arrange>
      <Arrange name="Move the section later" arrangement={:move_later}>
        <Icon name={icons.arrow_right}/>
      </Arrange>
      <Arrange name="Add a copy of the section" arrangement={:add_copy}>
        <Icon name={icons.copy_plus}/>
      </Arrange>
      <Arrange name="Remove the section" arrangement={:remove}>
        <Icon name={icons.trash_2}/>
      </Arrange>
    </div>
    <div class="group">
      <button class="small" on.click={player.play_from_here()}>"Play from here"</button>
      <Switch name="Loop" is_on={player.is_looping} on.switch={player.set_looping(value)}/>
    </div>
  </section>
}

view Tile(place: Size, bars: Int) {
  live is_playing = player.place == place

  <button
    class="plain tile"
    aria-label="Section {place + 1}, {bars.with_noun("bar", "bars")}"
    aria-pressed={selection.place == place}
    aria-current={@is_playing}
    on.click={player.pick_section(place)}
  >
    <span class="place">
      "{place + 1}" if @is_playing { <Icon name={icons.play}/> }
    </span>
    <span class="length">
      "{bars}"
      <span class="unit">
        if bars == 1 { " bar" } else { " bars" }
      </span>
    </span>
  </button>
}

view Arrange(name: Str, arrangement: Arrangement, children: view()) {
  <IconButton
    name={name}
    disabled={not studio.groove.allows(arrangement, selection.place)}
    on.click={player.arrange(arrangement)}
  >
    children()
  </IconButton>
}
