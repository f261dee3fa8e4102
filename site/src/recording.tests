import math { tau }
import test_tabs { BrowserTab, open_tab, wait }
import ./groove_code
import ./helpers { pick_section }
import ./music { Key, hertz }
import ./presets { Preset }
import ./section { Section, Stream }
import ./signal { Signal }
import ./song_clock { lead_in_steps }
import ./songs { verse_and_chorus }
import ./streets { Crossing, Street }
import ./vehicle { Vehicle }
import ./wave { make_wave }
import ./score

with test_tabs

fn download(groove: Groove) -> List<u8> { download_in(open_tab("/#{groove_code.encode(groove)}")) }

fn download_in(tab: BrowserTab) -> List<u8> {
  tab.click("Share")
  tab.click("Download the song as WAV")

  // The browser renders in real time, which the page's clock outruns. So this polls, and leaves the
  // deadline to the test's time limit.
  while tab.downloads().is_empty() {
    expect not tab.is_visible("This browser couldn't record the groove.")
    wait(10ms)
  }

  expect tab.downloads().size == 1
  tab.downloads()[0].body
}

type Ear = left | right

fn sample_at(file: [u8], frame: Int, ear: Ear) -> Int {
  sample = file.le16(44 + 4 * frame + 2 * Int(ear)) else panic("the recording is too short")
  i16.wrap(sample)
}

fn both_ears(file: [u8], frame: Int) -> Int {
  sample_at(file, frame, :left) + sample_at(file, frame, :right)
}

// One channel's peak between two times in milliseconds, where 32767 is the loudest possible.
fn peak(file: [u8], from: Int, to: Int, ear: Ear = :left) -> Int {
  var loudest = 0
  for frame in from * 441 / 10..to * 441 / 10 {
    loudest = max(loudest, sample_at(file, frame, ear).abs())
  }

  loudest
}

// How loud one frequency is in a step of 100 ms, in both channels together.
fn strength(file: [u8], step: Int, frequency: F64) -> F64 {
  var x = 0.0, y = 0.0
  for i in 0..4410 by 3 {
    faded = F64(both_ears(file, 4410 * step + i)) * (1.0 - (tau * F64(i) / 4410.0).cos())
    angle = tau * frequency * F64(i) / 44_100.0
    x += faded * angle.cos()
    y += faded * angle.sin()
  }

  (x * x + y * y).sqrt() / 1470.0
}

// A Web Audio compressor holds its sound back by 6 ms, which is this many frames.
const limiter_delay = 264

// How closely a step of 100 ms starts as a sound does, where 1000 is exactly. It compares slopes,
// which bring out the overtones, and stops before the echo has built up.
fn likeness(file: [u8], step: Int, sound: [F32]) -> Int {
  var common = 0.0, heard_power = 0.0, sound_power = 0.0
  for i in 0..1300 {
    frame = 4410 * step + limiter_delay + i
    heard = F64(both_ears(file, frame + 1) - both_ears(file, frame))
    slope = F64(sound[i + 1] - sound[i])
    common += heard * slope
    heard_power += heard * heard
    sound_power += slope * slope
  }

  (1000.0 * common / (heard_power * sound_power).sqrt()).to_int() else panic("the step is silent")
}

// One car a bar on a street for each kind, at 100 ms a step, and a different pitch at each
// crossing.
fn light_traffic(kinds: [Vehicle]) -> Groove {
  var light = Groove { ..Preset.rush_hour.groove(), tempo: 150 }
  light.key = Key { root: 5, scale: :major_pentatonic }
  light.sections[0].degrees = [2, 3, 4, 5, 6, 7, 8, 9, 10]
  for edit stream in light.sections[0].streams { stream.is_open = false }
  for i, kind in kinds {
    light.sections[0].streams[i] = Stream { vehicle: kind, interval: 16 }
  }

  light
}

// Those of the first steps on which a marimba strikes this pitch. One that's left to ring loses
// about a third of its level in a step.
fn steps_struck(file: [u8], pitch: Int, steps: Int) -> List<Int> {
  levels = List.filled_by(steps, step => strength(file, step, hertz(pitch)))
  List
    .filled_by(steps, step => step)
    .filter(step => levels[step] > 1500.0 and (step == 0 or levels[step] > 0.85 * levels[step - 1]))
}

fn score_of(groove: Groove) -> List<score.Note> {
  score.forecast(score.warmed_up(groove), groove, lead_in_steps + 128)
}

test "the real mixer sounds each note on its step, with swing, and is quiet between them" {
  set_time_limit(120s)

  // One sweeper a bar crosses on steps 0, 6, 12 and 2, or a step later. Each step takes 100 ms.
  lateness = each(0, 1)
  var sparse = Groove { ..Preset.morning_commute.groove(), tempo: 150, swing: 100 }
  for edit stream in sparse.sections[0].streams { stream.is_open = false }
  sparse.sections[0].stream(:main) = Stream { vehicle: :sweeper, interval: 16, first: 9 + lateness }
  make_wave(edit sparse.sections[0], :main)

  file = download(sparse)
  expect file.size == 44 + 4 * 441 * 1480
  for step in [2, 6, 12, 16, 124] {
    onset = 100 * step + 133 * lateness
    expect peak(file, onset, onset + 25) > 10 * peak(file, onset - 25, onset)
  }
}

test "a recording keeps the groove's own tempo" {
  set_time_limit(120s)

  // The sweeper is at Depot Avenue on the first step of each bar, and a bar takes 2.4 s.
  file = download(Groove { ..light_traffic([:sweeper]), tempo: 100 })
  expect file.size == 44 + 4 * 441 * 2120
  for bar in 1..8 {
    onset = 2400 * bar
    expect peak(file, onset, onset + 25) > 10 * peak(file, onset - 25, onset)
  }
}

test "a town full of buses on one pitch doesn't clip" {
  set_time_limit(120s)

  var crowded = Preset.rush_hour.groove()
  crowded.sections[0].streams.fill(Stream { vehicle: :bus, interval: 2 })
  crowded.sections[0].signals.fill(Signal { offset: 0, split: 7 })
  crowded.sections[0].degrees.fill(5)
  expect 20_000 < peak(download(crowded), 0, 2000) < 32767
}

test "the pitches that are heard in a recording are just those of the score, on every street" {
  set_time_limit(120s)

  taxis = light_traffic([Vehicle.taxi; 5])
  file = download(taxis)
  notes = score_of(taxis)
  for crossing in Crossing.all {
    struck = steps_struck(file, taxis.sections[0].pitch(crossing, taxis.key), 132)

    // Two streets cross here, once in each of eight bars.
    expect struck.size == 16
    expect struck
      == notes.filter(note => note.crossing == crossing).map(note => note.step - lead_in_steps)
  }
}

test "each note of a quick run is heard and makes way for the next, and the last rings on" {
  set_time_limit(120s)

  // Four taxis leave the light at Depot Avenue on steps 0 to 3, and that at Harbor Road on 4 to 7.
  var runs = Groove { ..Preset.rush_hour.groove(), tempo: 150 }
  for street in Street.all { runs.sections[0].stream(street).is_open = street == :main }
  file = download(runs)
  for step in 0..4 {
    start = 100 * step
    expect peak(file, start + 45, start + 60) > 4000
    share_left = 100 * peak(file, start + 90, start + 100) / peak(file, start, start + 20)
    expect if step < 3 { share_left < 25 } else { share_left > 45 }
  }

  // The beat is the loudest, and then the eighth note. Depot Avenue is on the left of the map.
  attacks = List.filled_by(5, step => peak(file, 100 * step, 100 * step + 30))
  expect attacks[0] > attacks[2] + 1000 and attacks[2] > max(attacks[1], attacks[3]) + 1000
  expect attacks[0] > 2 * peak(file, 0, 30, ear: :right)
  expect attacks[4] < peak(file, 400, 430, ear: :right)
}

// Taxis and coupés play the same pitch where their streets cross, and so do buses and trucks.
test "each note of a recording sounds more like its own car's instrument than any other" {
  set_time_limit(120s)

  // A few play at a time, since one note can pass for the overtone of another.
  bands: List<List<Vehicle>> = [[:taxi, :coupe], [:bus, :truck], [:scooter, :van, :sweeper]]
  mixed = light_traffic(bands[each(0..3)])
  file = download(mixed)
  for note in score_of(mixed)[..18] {
    nearest = Vehicle.all.max_by(
      kind => likeness(
        file,
        note.step - lead_in_steps,
        synth.note_samples(kind, note.pitch, 44_100.0),
      )
    )
    expect (note.step, note.pitch, nearest) == (note.step, note.pitch, some(note.vehicle))
  }
}

test "a recording is the song once through, with its Mutes, whatever is looped or soloed" {
  set_time_limit(120s)

  // The second section has other lights and pitches, and the third mutes two streets.
  var song = light_traffic([Vehicle.taxi; 5])
  song.sections = [2, 1, 2].map(bars => Section { ..song.sections[0], bars })
  make_wave(edit song.sections[1], :main)
  song.sections[1].degrees.reverse()
  for street in [Street.main, :mill] { song.sections[2].stream(street).is_muted = true }

  tab = open_tab("/#{groove_code.encode(song)}")
  pick_section(tab, 2)
  for switch in ["Loop", "Solo"] { tab.click(switch) }
  file = download_in(tab)
  expect file.size == 44 + 4 * 441 * 1000

  notes = score.forecast(score.warmed_up(song), song, lead_in_steps + 80)
    .filter(note => not (note.step >= lead_in_steps + 48 and note.street is :main | :mill))
  for crossing in Crossing.all {
    pitch = song.sections[0].pitch(crossing, song.key)
    expect steps_struck(file, pitch, 99)
      == notes.filter(note => note.pitch == pitch).map(note => note.step - lead_in_steps)
  }
}

test "a recording lasts for the song's bars and two seconds more, even with Loop on" {
  set_time_limit(120s)

  morning = Preset.morning_commute.groove()
  one_bar = Groove { ..morning, sections: [Section { ..morning.sections[0], bars: 1 }] }
  (song, hundredths) = [(verse_and_chorus(), 1160), (morning, 2120), (one_bar, 440)][each(0..3)]
  tab = open_tab("/#{groove_code.encode(song)}")
  tab.click("Loop")
  expect download_in(tab).size == 44 + 4 * 441 * hundredths
}
