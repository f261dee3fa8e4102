# Reviews

## 2027-01-08, of b2ca1ed

One bug was found. Everything was tried on the released page in headless Chromium, and nobody listened.

### Bug: in a background tab, a long rest stalls the song

**Input.** In a fresh browser, on Morning Commute, set the length to 4 bars, add a copy, and set that to 16 bars. In the copy, mute all five streets. Start over, press Play, and switch to another tab three seconds later. This link is that song:

    #g2-64149123073134012f7147c157c109c98949a5e525d8a5357608410f073334032f7347c357c309c98949a5e525d8a5357608410

It also happens with just Main Street muted in the copy, and Solo on.

**Right answer.** Section 1 sounds again 48 seconds after Play, and every 48 seconds after that, as it does in a visible tab. README.md says that sections play in order and then repeat, and the page is meant to play on while it's hidden ("steps are evenly spaced, on a slow screen and in a hidden tab", in player.tests).

**What it did.** No note came after the first 10 seconds, while the button still said Pause. From about 40 seconds the song took one step a second, and from about 65 seconds one step a minute. After 388 seconds it was in bar 19, and should have been in bar 162. At that rate the 38-second rest lasts nearly half an hour. The song went on once the tab was shown.

With a copy of 12 bars, which is a rest of 29 seconds, the hidden song kept time. To see the bug, start Chromium without `--mute-audio`. With that flag, any hidden song slows down.

### For the owner to decide

Each was seen, and may be what you want.

1. **A pin doesn't keep a riff,** though the help says to pin a light "to keep a riff that you like". With Main & Mill pinned on Morning Commute, 16 of 20 shuffles changed the taxis' steps there. Main & Depot, which is first on both its streets, kept them in all 20.
2. **One pin can rule out a wave.** Pin Main & Depot on Morning Commute, and Make a green wave is disabled on Main Street. This is README.md's open question.
3. **A wave can break another without a word.** Make one on Main Street and then on Garden Lane, and Main Street's lone car stops once.
4. **Undo can empty the menu.** Shuffle Night Bus, Rush Hour and Sunday Drive in turn, undo six times, and open a preset. All three grooves are gone, and Redo is disabled. A held Ctrl+Z repeats, so it's easy to go that far.
5. **Scrolling on a phone can edit the groove.** With emulated touch at 390 wide, an upright swipe that began on the Green from slider scrolled the page, moved the green from step 1 to 13, and saved that. A swipe on the chart changed nothing.
6. **Without `OfflineAudioContext.suspend`, a long song takes far longer to record than to play.** With that method removed from Chromium, eight 16-bar sections at 150 bpm were at 18% after five minutes, and there's no way to cancel. With it they took 15 seconds, and they play in 207.
7. **Two tabs that save at once lose a groove, with no warning.** A new groove was missing from the saved list in all 12 tries that were up to 5 ms apart, in 1 of 6 at 20 ms, and in none of 6 at 100 ms. One person is unlikely to be that quick.
8. **A reload opens the groove that any tab showed last.** Edit in one tab, open Night Bus in a second, and reload the first: it shows Night Bus. The edit is still in the menu.
9. **After a rollback to before pins, pinned grooves look lost.** They're missing from the menu, and come back whole with today's page.

### Tried, with no fault found

- **The proved rules, in the browser.** The score matched a separately written model on 229 cues and loops of 60 random songs, with jams, Mute and pins. In each song a wave was either refused for a pin or let the lone car through. For four more songs, the live notes and the WAV's were on the model's steps.
- **Editing.** 1,680 random actions, among them drags that ended off the chart, pins, arranging, renames and deletes. No pinned light moved, no other section changed, and Undo and Redo retraced the groove, its name and the saved list.
- **Saving.** A tab that was behind, frozen or reached by Back, storage that was full or blocked, 1,000 saved songs of the longest kind, odd names and damaged links.
- **Keys and layout.** Shortcuts in menus, selects and the help, and all nine pins with a jam at 1280 by 720 and at 390 wide.
