// Keeps time, and steps the performance along.
import ./edits
import ./groove { Arrangement, Groove }
import ./history { Direction }
import ./library { Kept }
import ./performance { Performance }
import ./score { Note }
import ./section { Section }
import ./selection
import ./sound_card
import ./speaker { Speaker, seconds_now }
import ./streets { Street }
import ./studio
import ./wave { Course }

pub var is_playing = false
pub var has_played = false
pub var show = Performance(studio.groove)

// While this is on, only the selected route is heard.
pub var is_solo = false

// While this is on, the selected section never ends.
pub var is_looping = false

// The performance that's set aside while a lone car makes its trip.
data Parked { show: Performance, was_playing: Bool }
var parked: Parked? = none
pub live has_lone_car = @parked is not none

// A lone car, like a loop, has the selected section throughout.
live held: Section? = if @is_looping or @has_lone_car { selection.section } else { none }

// The section that's playing, and its place.
pub live place = if @held is none { @show.place(studio.groove) } else { selection.place }
pub live section = studio.groove.sections[@place]

pub live page = @show.page(studio.groove, held: @held)

// How much of the current step has gone by, from 0 to 1.
pub var progress = 1.0

// In seconds, on the monotonic clock.
var step_start = 0.0
var step_end = 0.0

// The step that's sounding, with a fraction for the time since it struck.
pub live playhead = F64(@show.step() - 1) + @progress

pub fn play() {
  Speaker.wake()
  @is_playing = true
  @has_played = true
}

pub fn toggle() {
  if @is_playing { @is_playing = false } else { play() }
}

// Goes back to the first bar of the song or the loop, with fresh traffic.
pub fn rewind() {
  cue(if @is_looping { selection.place } else { 0 })
}

fn cue(chosen: Size) {
  @parked = none
  @show = Performance(studio.groove, place: chosen)
}

pub fn play_from_here() {
  cue(selection.place)
  play()
}

pub fn pick_section(chosen: Size) {
  selection.select_section(chosen)
  if @is_looping or not @is_playing { cue(chosen) }
}

pub fn set_looping(is_on: Bool) {
  @is_looping = is_on
  cue(selection.place)
}

pub fn arrange(arrangement: Arrangement) {
  edits.arrange(arrangement)
  cue(selection.place)
}

// Undoes or redoes a step. The traffic drives on unless that calls for a cue.
pub fn retrace(direction: Direction) {
  selected = selection.place
  deed = edits.retrace(direction) else return
  if deed.opens_a_groove() {
    start_groove()
  } else if deed is :arrangement(_, _) {
    cue(selection.place)
  } else if selection.place != selected {
    pick_section(selection.place)
  }
}

pub fn load(chosen: Groove, own: Kept? = none) {
  edits.open(chosen, own)
  start_groove()
}

pub fn delete_groove() {
  edits.delete()
  start_groove()
}

// How many times a groove has been opened, in any way, by which held_keys.stet tells a late repeat.
pub var openings = 0

fn start_groove() {
  @openings += 1
  @is_looping = false
  rewind()
}

pub fn set_solo(is_on: Bool) { @is_solo = is_on }

pub fn is_heard(street: Street) -> Bool {
  not @is_solo or @has_lone_car or street == selection.route
}

pub fn is_muted(note: Note) -> Bool { note.is_muted and not @has_lone_car }

pub fn toggle_lone_car() {
  if @has_lone_car { return unpark() }
  @parked = Parked { show: @show, was_playing: @is_playing }
  @show = Performance.of_lone_car(selection.section, selection.route)
  play()
}

live course = Course(selection.section, selection.route)

// The panel counts a whole trip on the course as it is now, so a car that set off on another starts
// again.
task follow_course {
  restart on @course

  if @has_lone_car {
    @show = Performance.of_lone_car(selection.section, selection.route)
  }
}

fn unpark() {
  earlier = @parked.take() else return
  @show = earlier.show
  @is_playing = @is_playing and earlier.was_playing
}

// Lets someone hear the pitch that they're choosing, when no car will play it for them.
pub fn audition() {
  if @is_playing { return }
  vehicle = selection.section.stream(selection.route).vehicle
  Speaker.wake()
  Speaker.play(
    [Note(selection.section, studio.groove.key, selection.crossing, selection.route, vehicle)],
    studio.groove,
    seconds_now(),
  )
}

// A pause lets the current step finish, so that the cars come to rest on whole cells.
task animate {
  run while @is_playing or @progress < 1.0

  loop {
    _ = await Window.next_frame()
    keep_time()
  }
}

// A hidden tab gets no frames, but its music should go on.
task play_while_hidden {
  run while @is_playing

  loop {
    while Window.is_visible() { await Window.wait_for(["visibilitychange"]) }
    await sound_card.wait_unthrottled(25ms)
    keep_time()
  }
}

fn keep_time() {
  // Time alone never starts the traffic afresh, however long the page plays.
  claim Performance.new never called and Performance.of_lone_car never called

  now = seconds_now()
  if now >= @step_end and @show.is_over() { unpark() }
  if @is_playing and now >= @step_end { begin_step(now) }
  @progress = if now >= @step_end { 1.0 } else { (now - @step_start) / (@step_end - @step_start) }
}

fn begin_step(now: F64) {
  length = studio.groove.step_seconds()

  // After a pause or a stall the beat starts afresh, so that missed notes don't all sound at once.
  @step_start = if now - @step_end < length { @step_end } else { now }
  @step_end = @step_start + length

  // The notes are due as the step ends, which leaves the speaker a whole step to place them
  // exactly.
  notes = @show.advance(studio.groove, held: @held)
    .filter(note => is_heard(note.street) and not is_muted(note))
  Speaker.play(notes, studio.groove, @step_end)
}
