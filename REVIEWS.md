# Reviews

## 2027-01-08, of b2ca1ed

One bug was found. Everything was tried on the released page in headless Chromium, and nobody listened.

### Bug: in a background tab, a long rest stalls the song

**Input.** In a fresh browser, on Morning Commute, set the length to 4 bars, add a copy, and set that to 16 bars. In the copy, mute all five streets. Start over, press Play, and switch to another tab three seconds later. This link is that song:

    #g2-64149123073134012f7147c157c109c98949a5e525d8a5357608410f073334032f7347c357c309c98949a5e525d8a5357608410

It also happens with just Main Street muted in the copy, and Solo on.

**Right answer.** Section 1 sounds again 48 seconds after Play, and every 48 seconds after that, as it does in a visible tab. README.md says that sections play in order and then repeat, and the page is meant to play on while it's hidden ("steps are evenly spaced, on a slow screen and in a hidden tab", in player.tests).

**What it did.** No note came after the first 10 seconds, while the button still said Pause. From about 40 seconds the song took one step a second, and from about 65 seconds one step a minute. After 388 seconds it was in bar 19, and should have been in bar 162. At that rate the 38-second rest lasts nearly half an hour. The song went on once the tab was shown.

With a copy of 12 bars, which is a rest of 29 seconds, the hidden song kept time. To see the bug, start Chromium without `--mute-audio`. With that flag, any hidden song slows down.

### For the owner to decide

Each was seen, and may be what you want.

1. **A pin doesn't keep a riff,** though the help says to pin a light "to keep a riff that you like". With Main & Mill pinned on Morning Commute, 16 of 20 shuffles changed the taxis' steps there. Main & Depot, which is first on both its streets, kept them in all 20.
2. **One pin can rule out a wave.** Pin Main & Depot on Morning Commute, and Make a green wave is disabled on Main Street. This is README.md's open question.
3. **A wave can break another without a word.** Make one on Main Street and then on Garden Lane, and Main Street's lone car stops once.
4. **Undo can empty the menu.** Shuffle Night Bus, Rush Hour and Sunday Drive in turn, undo six times, and open a preset. All three grooves are gone, and Redo is disabled. A held Ctrl+Z repeats, so it's easy to go that far.
5. **Scrolling on a phone can edit the groove.** With emulated touch at 390 wide, an upright swipe that began on the Green from slider scrolled the page, moved the green from step 1 to 13, and saved that. A swipe on the chart changed nothing.
6. **Without `OfflineAudioContext.suspend`, a long song takes far longer to record than to play.** With that method removed from Chromium, eight 16-bar sections at 150 bpm were at 18% after five minutes, and there's no way to cancel. With it they took 15 seconds, and they play in 207.
7. **Two tabs that save at once lose a groove, with no warning.** A new groove was missing from the saved list in all 12 tries that were up to 5 ms apart, in 1 of 6 at 20 ms, and in none of 6 at 100 ms. One person is unlikely to be that quick.
8. **A reload opens the groove that any tab showed last.** Edit in one tab, open Night Bus in a second, and reload the first: it shows Night Bus. The edit is still in the menu.
9. **After a rollback to before pins, pinned grooves look lost.** They're missing from the menu, and come back whole with today's page.

### Tried, with no fault found

- **The proved rules, in the browser.** The score matched a separately written model on 229 cues and loops of 60 random songs, with jams, Mute and pins. In each song a wave was either refused for a pin or let the lone car through. For four more songs, the live notes and the WAV's were on the model's steps.
- **Editing.** 1,680 random actions, among them drags that ended off the chart, pins, arranging, renames and deletes. No pinned light moved, no other section changed, and Undo and Redo retraced the groove, its name and the saved list.
- **Saving.** A tab that was behind, frozen or reached by Back, storage that was full or blocked, 1,000 saved songs of the longest kind, odd names and damaged links.
- **Keys and layout.** Shortcuts in menus, selects and the help, and all nine pins with a jam at 1280 by 720 and at 390 wide.

## 2027-01-08, second review, of 45e2024

Three small bugs were found, and none loses work. The code is the same as in the review above, so its bug is still open. Everything was tried on the released page in headless Chromium, with touch emulated, and nobody listened.

### Bug 1: on a phone, scrolling over the chart acts as an edit

**Input.** At 390 by 800, scroll the page with an upright swipe that begins on the red of the chart's top row. Each case starts in a fresh browser.

| Before the swipe | What it did |
|-|-|
| Send a lone car, and wait four seconds. | The car vanished from mid-street, and set off afresh. |
| Make a green wave, and then shuffle that groove in a second tab. Swipe in the first. | The menu gained a second "Morning Commute edit 1". |
| The same, but delete the groove in the second tab. | The deleted groove came back. |
| Make a green wave, open Night Bus and shuffle it, open "Morning Commute edit 1", and reload. | That groove moved to the top of the menu, and Undo stayed disabled. |
| Press Play, and Start over. | In 2 of 20 swipes the score's notes changed, while the button still said "Morning Commute" and Undo was disabled. Eight swipes that began below the chart changed none. |

**Right answer.** The page scrolls, and nothing else happens. The green ends up where it was, and there's no step to undo, so no edit was made. README.md has the lone car start afresh for a change to its route, and lists the latest *edited* groove first. The review above says that such a swipe changed nothing, which is true only of the groove's settings.

### Bug 2: a rename, or an undone delete, can move a groove in the menu

**Input.** In a fresh browser, in one tab:

1. Shuffle Morning Commute. Open Night Bus, and shuffle it.
2. Open "Morning Commute edit 1", then Rush Hour, and then "Morning Commute edit 1" again.
3. Shuffle, and undo three times. "Morning Commute edit 1" is open, and is listed above "Night Bus edit 1".
4. Rename it, or else delete it and undo.

**Right answer.** It's still listed first. README.md says: "Neither a rename nor an undone delete changes a groove's place in the menu."

**What it did.** Either way, it dropped below "Night Bus edit 1".

### Bug 3: while the song plays, a pitch that's chosen on a muted street isn't heard

**Input.** On Morning Commute, turn on Main Street's Mute and Solo, press Play, and move Pitch. Solo is only there to silence the other streets.

**Right answer.** The pitch sounds. README.md says of Mute: "A lone car is still heard, and so is a pitch that's being chosen." If that was meant only for a paused page, it's the sentence that's wrong.

**What it did.** Four changes of pitch made no note. On a paused page the pitch did sound.

### For the owner to decide

Each was seen, and may be what you want.

1. **Space after a click repeats that click,** though the help lists it as Play or pause. With three sections, click Remove the section and press Space to listen: a second section goes, and nothing plays. Undo is the way back.
2. **If the browser never reports a drag's release, the green follows the bare pointer.** With the release withheld, hovering along the row moved the green from step 3 to 14. Opening the help or pressing the right button during a drag didn't cause it.
3. **Undo during a drag hands the drag to another groove.** Open Night Bus and then Rush Hour, drag a green, and press Ctrl+Z twice before letting go. The next movement makes "Night Bus edit 1".
4. **The letter keys do nothing on a Russian layout.** W and Ctrl+Z were tried. They work with Caps Lock and on a French one.
5. **Without Web Audio, Play is silent and doesn't say why.** The WAV then gives "Something went wrong", and not the page's own "This browser couldn't record the groove."
6. **In a light high-contrast theme,** the selected route's name in its tab can't be seen, nor can the chart's pin on the selected crossing.

### Tried, with no fault found

- **A long play.** Rush Hour played for 25 minutes. None of its 42,038 notes was late, and neither memory nor the number of audio nodes grew.
- **A busy page.** The beat held at 150 bpm while a green or the key was dragged, and while the longest song was recorded. With the processor slowed 4 and 6 times, it stumbled often in one run at each speed, and at most 3 times in 30 seconds in two more. The machine was shared, so try a real phone.
- **Sound.** None of 140 dense songs clipped in its WAV, and the highest peak was 0.89. A WAV was the same, to within one level in 32,767, when made in a hidden tab or during edits and an opening. Songs of 1 bar, 2 bars and 512 seconds had the right length. Live sound played at 8 to 192 kHz.
- **Keys during drags.** 2,536 random actions on songs that were mostly playing. No frame showed two greens at a crossing, or two cars less than a cell apart. There was no error, and the open groove always matched its entry in the saved list.
- **Back and Forward,** with and without the browser's page cache, and across a link opened in the same tab. No control's old value came back as an edit. Links with a query, percent escapes or `index.html` were opened or refused rightly.
- **Layout.** With eight sections, every pin and a jam, at 17 sizes from 320 by 256 to 3440 by 1000, no control was covered and nothing scrolled sideways.
