// What explains the page: a card that leads a newcomer to their first green wave, and the help.
import icons { Icon }
import widgets/dialog
import widgets/shortcuts
import ./commands
import ./groove { Groove }
import ./player
import ./presets { Preset }
import ./saves
import ./selection
import ./studio
import ./wave

var is_help_open = false

pub fn open_help() { @is_help_open = true }

// The card's second and third messages describe these two grooves, so they show for no others.
const stuttering = Preset.morning_commute.groove()
const flowing = with_wave_on_main()

fn with_wave_on_main() -> Groove {
  var changed = stuttering
  wave.make_wave(edit changed.sections[0], :main)
  changed
}

pub view Coach() {
  var is_dismissed = not saves.own_grooves.is_empty()
  live is_touring = not @is_dismissed and selection.route == :main

  if not player.has_played {
    <div class="coach">
      <p>
        <strong>"Every crossing is a note. "</strong>
        "Red lights gather the cars, and green lights let them go as riffs."
      </p>
      <button class="primary" on.click={player.play()}>
        <Icon name={icons.volume_2}/>"Start the traffic"
      </button>
    </div>
  } else if @is_touring and (studio.groove == stuttering or studio.groove == flowing) {
    <div class="coach">
      <p role="status">
        if studio.groove == stuttering {
          <strong>"Hear the marimba stutter? "</strong>
          "The taxis keep meeting red. Try “Make a green wave”."
        } else {
          <strong>"Now the taxis flow. "</strong>
          "Drag any green, or pick another street, and the groove is yours."
        }
      </p>
      <button class="small" on.click={@is_dismissed = true}>"Hide tips"</button>
    </div>
  }
}

pub view Help() {
  if @is_help_open {
    <dialog.Dialog class="help" aria-label="How it works" on.close={@is_help_open = false}>
      <header>
        <h2>"How it works"</h2>
        <button on.click={@is_help_open = false}>"Close"</button>
      </header>
      <p>
        <strong>"Cars are instruments, and crossings are pitches. "</strong>
        "A car plays each crossing that it drives over, in its own octave."
      </p>
      <p>
        <strong>"Lights are the rhythm. "</strong>
        "Each repeats once in a bar of 16 steps, and its dial shows how its two streets share that bar. A long red gathers a queue, which leaves as a quick run."
      </p>
      <p>
        <strong>"A green wave "</strong>
        "opens each light on a route just as its first car arrives. Lengthen the greens, and more cars ride along. The cross streets get what's left, so listen to them too."
      </p>
      <p>
        <strong>"Pin a light "</strong>
        "to keep its timing. No drag, shuffle or wave will change that until you unpin it. Its riff can still change, since that also depends on the earlier lights and the traffic."
      </p>
      <p>
        <strong>"Sections make a song. "</strong>
        "Add a copy in the strip under the map, and give it its own lights, pitches and traffic. They play in order, and the cars drive on from one to the next. Loop stays on the selected one."
      </p>
      <shortcuts.Sheet commands={commands.all}/>
    </dialog.Dialog>
  }
}
