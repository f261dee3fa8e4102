// The shuffle, which gives the selected section's unpinned lights random timings.
import ./edits
import ./selection
import ./signal { Signal, steps_per_bar }
import ./streets { Crossing }

pub live can_shuffle = selection.section.pins.has(false)

pub fn shuffle_lights() {
  if not @can_shuffle { return }
  edits.change_section(it => {
    // With few lights unpinned, a draw can easily fall just as they were.
    before = copy it.signals
    while it.signals == before {
      for crossing in Crossing.all { it.set_signal(crossing, random_signal()) }
    }
  })
}

// Both greens start on an eighth note and last at least five steps, so the result has a beat.
fn random_signal() -> Signal {
  Signal { offset: 2 * Random.below(steps_per_bar / 2), split: 5 + 2 * Random.below(3) }
}
