// Lets a page test hear what the page plays.
import ./groove { Groove }
import ./music { pitch_name }
import ./score { Note }
import ./song_clock { lead_in_steps }
import ./speaker { Speaker }
import ./streets { Street }

pub data Listener {}

pub Listener is Speaker {
  fn wake(self) {}
  fn play(self, _notes: [Note], _groove: Groove, _due: F64) {}
}

pub fn heard() -> List<Note> { Speaker.play.calls.flat_map(call => call.args.notes) }

pub fn heard_on(street: Street) -> Text { tune_of(heard(), street) }

// Each note is written as its step, counted from the first that's heard, and its pitch.
pub fn tune_of(notes: [Note], street: Street) -> Text {
  notes
    .filter(note => note.street == street)
    .map(note => "{note.step - lead_in_steps}:{pitch_name(note.pitch)}")
    .join(" ")
}
