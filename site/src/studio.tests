// The person's own grooves: their names, their order in the menu, and what two tabs do to them.
import json
import random
import test_tabs { BrowserTab, css, open_blank_tab, open_tab, role }
import ./helpers {
  choose, choose_own, groove_name, kept_grooves, named_grooves, own_names, rename_to, saved_grooves,
  set_tempo, store_unnamed, tempo_and_key,
}
import ./section { Green }
import ./songs { code_at, friends_link }

with test_tabs

fn shows_tempo(tab: BrowserTab, tempo: Int) -> Bool {
  tempo_and_key(tab).starts_with("{tempo} bpm")
}

test "a new groove is named for where it began, and the latest edited is listed first" {
  tab = open_tab("/")
  for tempo in [90, 92] {
    choose(tab, "Night Bus")
    set_tempo(tab, tempo)
  }

  expect own_names(tab) == ["Night Bus edit 2", "Night Bus edit 1"]
    and groove_name(tab) == "Night Bus edit 2"
  tab.visit(friends_link)
  tab.type("Green from", "6")
  choose(tab, "Night Bus edit 1")
  expect own_names(tab) == ["Shared edit 1", "Night Bus edit 2", "Night Bus edit 1"]
  set_tempo(tab, 94)
  tab.reload()
  expect own_names(tab) == ["Night Bus edit 1", "Shared edit 1", "Night Bus edit 2"]
  expect groove_name(tab) == "Night Bus edit 1" and shows_tempo(tab, 94)
}

test "an edit is listed first even if the saved count of edits has fallen behind" {
  tab = open_blank_tab()
  ahead = Kept { id: "a", name: "Ahead", code: code_at(70), edited_at: 9 }
  tab.store(:local, "grooves", "\{\"kept\":[{json.encode(ahead)}],\"edit_count\":1}")
  tab.visit("/")
  set_tempo(tab, 90)
  expect own_names(tab) == ["Morning Commute edit 1", "Ahead"]
}

test "a name lasts through edits and reloads, frees the old one, and can't be empty or long" {
  tab = open_tab("/")
  for tempo in [90, 92] {
    choose(tab, "Night Bus")
    set_tempo(tab, tempo)
  }

  rename_to(tab, "  Last stop ")
  set_tempo(tab, 94)
  tab.reload()
  expect groove_name(tab) == "Last stop" and shows_tempo(tab, 94)

  rename_to(tab, "   ")
  expect tab.texts(css("dialog [role=alert]")) == ["A name can't be empty, or just spaces."]
  tab.type("Name", "w".repeat(41))
  tab.click("Rename")
  expect tab.texts(css("dialog [role=alert]"))
    == ["A name can have up to 40 characters, and this has 41."]
  tab.click("Cancel")
  expect groove_name(tab) == "Last stop" and tab.is_disabled("Undo")

  choose(tab, "Night Bus")
  set_tempo(tab, 96)
  expect own_names(tab) == ["Night Bus edit 2", "Last stop", "Night Bus edit 1"]
}

test "a rename is one step for Undo and Redo, keeps its place, and may repeat a name" {
  tab = open_blank_tab()
  store_unnamed(tab, [70, 80])
  tab.visit("/")
  choose(tab, "Edit 1")
  for _ in 0..2 { rename_to(tab, "Edit 2") }
  expect own_names(tab) == ["Edit 2", "Edit 2"]
  tab.click("Undo")
  expect own_names(tab) == ["Edit 2", "Edit 1"] and groove_name(tab) == "Edit 1"
  tab.click("Redo")
  tab.reload()
  expect groove_name(tab) == "Edit 2" and shows_tempo(tab, 70)
  choose_own(tab, 0)
  expect groove_name(tab) == "Edit 2" and shows_tempo(tab, 80)
}

test "a rename or an undone delete keeps a groove's place, after Undo has gone back to it" {
  set_time_limit(120s)
  tab = open_tab("/")
  tab.click("Shuffle the lights")
  choose(tab, "Night Bus")
  tab.click("Shuffle the lights")
  for name in ["Morning Commute edit 1", "Rush Hour", "Morning Commute edit 1"] {
    choose(tab, name)
  }

  tab.click("Shuffle the lights")
  for _ in 0..3 { tab.click("Undo") }
  expect groove_name(tab) == "Morning Commute edit 1"
    and own_names(tab) == ["Morning Commute edit 1", "Night Bus edit 1"]
  if each(false, true) {
    rename_to(tab, "Mine")
    expect own_names(tab) == ["Mine", "Night Bus edit 1"]
  } else {
    choose(tab, "Delete")
    tab.click("Undo")
    expect own_names(tab) == ["Morning Commute edit 1", "Night Bus edit 1"]
  }
}

test "typing a name works none of the page's keys" {
  tab = open_tab("/")
  tab.type("Green from", "5")
  choose(tab, "Rename…")
  expect tab.is_focused("Name") and tab.value("Name") == "Morning Commute edit 1"
  for key in ["w", "space", "l", "2"] { tab.press(key) }
  tab.press("escape")
  expect tab.value("Green from") == "5"
    and tab.is_visible("Play")
    and tab.is_visible("Send a lone car")
}

test "a name that's being typed isn't given to another groove" {
  tab = open_tab("/")
  tab.type("Green from", "5")
  choose(tab, "Rename…")
  tab.visit(friends_link)
  tab.type("Green from", "6")
  expect not tab.is_visible("Rename")
}

test "a rename in one tab shows in another, and outlasts that tab's edits and Undos" {
  first = open_tab("/")
  first.type("Green from", "5")
  second = open_tab("/")
  rename_to(second, "Keeper")
  expect groove_name(first) == "Keeper"
  first.type("Green from", "6")
  expect named_grooves() == [("Keeper", "6")]
  for _ in 0..2 { first.click("Undo") }
  expect groove_name(first) == "Morning Commute" and named_grooves() == [("Keeper", "5")]
}

test "a rename in a tab that was left open doesn't touch what another has made since" {
  first = open_tab("/")
  first.type("Green from", "5")
  second = open_tab("/")
  first.type("Green from", "6")
  rename_to(second, "Before")
  expect named_grooves() == [("Morning Commute edit 1", "6"), ("Before", "5")]
}

test "undoing a rename doesn't take away a name that another tab has given since" {
  first = open_tab("/")
  first.type("Green from", "5")
  rename_to(first, "Dawn")
  rename_to(open_tab("/"), "Dusk")
  first.click("Undo")
  expect groove_name(first) == "Morning Commute edit 1"
    and own_names(first) == ["Morning Commute edit 1", "Dusk"]
}

test "a delete opens Morning Commute, and is one step for Undo and Redo" {
  tab = open_blank_tab()
  store_unnamed(tab, [70, 80, 90])
  tab.visit("/")
  expect own_names(tab) == ["Edit 3", "Edit 2", "Edit 1"]
  choose(tab, "Edit 2")
  choose(tab, "Delete")
  expect groove_name(tab) == "Morning Commute"
    and shows_tempo(tab, 100)
    and own_names(tab) == ["Edit 3", "Edit 1"]
  tab.click("Undo")
  expect groove_name(tab) == "Edit 2" and shows_tempo(tab, 80)
  if each(false, true) {
    tab.click("Redo")
    tab.reload()
    expect groove_name(tab) == "Morning Commute" and own_names(tab) == ["Edit 3", "Edit 1"]
  } else {
    tab.reload()
    expect groove_name(tab) == "Edit 2" and own_names(tab) == ["Edit 3", "Edit 2", "Edit 1"]
  }
}

test "work that's begun after a delete is a new groove, and Undo goes back through both" {
  tab = open_tab("/")
  tab.type("Green from", "5")
  rename_to(tab, "Old")
  choose(tab, "Delete")
  tab.type("Green from", "6")
  expect named_grooves() == [("Morning Commute edit 1", "6")]
  for _ in 0..2 { tab.click("Undo") }
  expect named_grooves() == [("Old", "5")]
  for _ in 0..2 { tab.click("Undo") }
  expect own_names(tab).is_empty() and tab.is_disabled("Undo")
}

test "a delete brings Morning Commute's own traffic" {
  cars = open_tab("/").count(css(".map .car"))
  tab = open_tab("/")
  choose(tab, "Rush Hour")
  tab.type("Green from", "5")
  expect tab.count(css(".map .car")) != cars
  tab.click("Send a lone car")
  choose(tab, "Delete")
  expect tab.count(css(".map .car")) == cars and tab.is_visible("Send a lone car")
}

test "only a groove of your own can be renamed or deleted" {
  tab = open_tab("/")
  tab.type("Green from", "5")
  tab.click(css("#grooves"))
  expect tab.texts(role(:menuitem)) == ["Rename…", "Delete"]
  tab.press("escape")
  if each(false, true) { choose(tab, "Night Bus") } else { tab.visit(friends_link) }
  tab.click(css("#grooves"))
  expect tab.count(role(:menuitem)) == 0
}

test "a delete in a tab that was left open doesn't erase what another has made since" {
  first = open_tab("/")
  first.type("Green from", "5")
  second = open_tab("/")
  first.type("Green from", "6")
  choose(second, "Delete")
  expect kept_grooves() == ["6"]
}

test "a groove that one tab deletes and another goes on editing keeps its name" {
  first = open_tab("/")
  first.type("Green from", "5")
  second = open_tab("/")
  rename_to(first, "Keeper")
  choose(first, "Delete")
  expect groove_name(second) == "Keeper" and own_names(second).is_empty()
  second.type("Green from", "6")
  first.click("Undo")
  expect named_grooves() == [("Keeper", "6"), ("Keeper", "5")]
}

test "a groove that's edited back to a preset's music keeps its name, and the preset still opens" {
  tab = open_tab("/")
  for step in ["5", "1"] { tab.type("Green from", step) }
  tab.reload()
  expect groove_name(tab) == "Morning Commute edit 1"
  choose(tab, "Morning Commute")
  tab.reload()
  expect groove_name(tab) == "Morning Commute"
  tab.type("Green from", "6")
  expect named_grooves() == [("Morning Commute edit 2", "6"), ("Morning Commute edit 1", "1")]
}

test "editing a link to your own groove leaves that groove as it is" {
  tab = open_tab("/")
  set_tempo(tab, 70)
  tab.visit("/#{code_at(70)}")
  if each(false, true) { tab.reload() }
  tab.type("Green from", "6")
  expect named_grooves() == [("Shared edit 1", "6"), ("Morning Commute edit 1", "1")]
}

test "changing a preset or a friend's groove doesn't lose your own" {
  tab = open_tab("/")
  tab.type("Green from", "5")
  if each(false, true) { choose(tab, "Night Bus") } else { tab.visit(friends_link) }
  tab.type("Green from", "6")
  expect kept_grooves() == ["6", "5"]
}

test "a slip on a preset that's undone at once leaves your own groove as the latest" {
  tab = open_tab("/")
  tab.type("Green from", "5")
  choose(tab, "Night Bus")
  tab.click("Shuffle the lights")
  tab.click("Undo")
  expect kept_grooves() == ["5"]
}

test "Undo in a tab that was left open doesn't erase what another has made since" {
  first = open_tab("/")
  first.type("Green from", "5")
  second = open_tab("/")
  first.type("Green from", "6")
  first.close()
  choose(second, "Night Bus")
  second.click("Undo")
  expect kept_grooves() == ["6"]
}

test "two tabs that take one groove different ways both keep theirs" {
  first = open_tab("/")
  first.type("Green from", "5")
  second = open_tab("/")
  first.type("Green from", "6")
  second.type("Green from", "7")
  expect named_grooves() == [("Morning Commute edit 1", "7"), ("Morning Commute edit 1", "6")]

  // From here on each tab edits its own, even where the two pass through the same music.
  for step in ["6", "8"] { second.type("Green from", step) }
  expect kept_grooves() == ["8", "6"]
  for _ in 0..3 { second.press("ctrl+z") }
  expect kept_grooves() == ["5", "6"]
}

test "a groove has one place in the menu, however often it's edited, reopened or undone" {
  tab = open_tab("/")
  for step in ["5", "6"] { tab.type("Green from", step) }
  tab.reload()
  tab.type("Green from", "7")
  choose(tab, "Night Bus")
  tab.type("Green from", "8")
  choose(tab, "Morning Commute edit 1")
  for step in ["9", "10"] { tab.type("Green from", step) }
  tab.click("Undo")
  expect kept_grooves() == ["9", "8"]
}

test "new work that passes through an earlier groove leaves that one kept" {
  tab = open_tab("/")
  tab.type("Green from", "5")
  choose(tab, "Morning Commute")
  tab.type("Green from", "5")
  expect kept_grooves() == ["5", "5"]
  tab.type("Green from", "6")
  expect kept_grooves() == ["6", "5"]
}

type Move = compose | rename | delete | open_preset | open_link | open_own | undo | redo | reload

const other_moves = Move.all.filter(move => move != :compose)

// What a person remembers of one tab: the moves that they could undo, and those they could redo.
data Memory { done: List<Move> = [], undone: List<Move> = [] }

// Makes the move if it can be made, and returns the one that was done, undone or redone. An edit
// sets `unused_step`.
fn make_move(
  tab: BrowserTab,
  move: Move,
  unused_step: Int,
  edit memory: Memory,
  edit dice: random.Rng,
) -> Move? {
  before = tab.value("Green from")
  is_own = before is not "1" | "3"
  match move {
    :compose => tab.type("Green from", "{unused_step}")
    :rename => if is_own { rename_to(tab, "Take {dice.next()}") } else { return none }
    :delete => if is_own { choose(tab, "Delete") } else { return none }
    :open_preset => choose(tab, "Morning Commute")
    :open_link => tab.visit(friends_link)
    :open_own => {
      count = saved_grooves(tab).size
      if count == 0 { return none }
      entry = css(".own > :nth-child({dice.below(count) + 1})")
      tab.click(css("#grooves"))
      was_open = tab.is_checked(entry)
      tab.click(entry)
      if was_open { return none }
    }
    :undo => {
      undone = try memory.done.pop()
      memory.undone.push(undone)
      tab.click("Undo")
      return undone
    }
    :redo => {
      redone = try memory.undone.pop()
      memory.done.push(redone)
      tab.click("Redo")
      return redone
    }
    :reload => {
      tab.reload()
      memory = Memory {}
      return none
    }
  }

  if move is :open_preset | :open_link and tab.value("Green from") == before { return none }
  memory = Memory { done: memory.done + [move] }
  move
}

// Each saved groove's name and step. This is much quicker than opening them from the menu.
fn saved_steps(tab: BrowserTab) -> List<(Text, Text)> {
  saved_grooves(tab).map(kept => {
    music = groove_code.decode(kept.code) else panic("a groove can't be read")
    (kept.name, "{music.sections[0].green(:main_depot, :main).start + 1}")
  })
}

fn shown_groove(tab: BrowserTab) -> (Text, Text) { (groove_name(tab), tab.value("Green from")) }

// A session takes seconds, so this draws a few long ones from seeds. Each ends with an edit, when
// it has used up the steps that tell its edits apart.
test "whatever two tabs do, no groove is lost or renamed unless that's done to that very groove" {
  set_time_limit(300s)

  tabs = [open_tab("/"), open_tab("/")]
  var dice = random.new(each(0..6)), memories = [Memory {}, Memory {}], made = Set<Text>()
  for unused_step in 4..=16 {
    i = dice.below(2)
    moves = List.filled_by(dice.below(5), _ => other_moves[dice.below(other_moves.size)])
    is_composing = dice.chance(0.7) or unused_step == 16
    for move in if is_composing { moves + [Move.compose] } else { moves } {
      (before, were_saved) = (shown_groove(tabs[i]), saved_steps(tabs[i]))
      done = make_move(tabs[i], move, unused_step, edit memories[i], edit dice)
      (after, are_saved) = (shown_groove(tabs[i]), saved_steps(tabs[i]))
      if done is not some(:compose | :rename | :delete) {
        expect are_saved == were_saved
        continue
      }

      // At most the groove that showed is gone, and at most the one that shows now is new.
      for saved in were_saved + are_saved {
        gain = are_saved.count(it => it == saved) - were_saved.count(it => it == saved)
        expect -Int(saved == before) <= gain <= Int(saved == after)
      }

      _ = made.swap_remove(before.1)
      if after.1 is "1" | "3" { continue }
      made.add(after.1)
      expect are_saved.has(after)
      if done == :compose and before.1 is not "1" | "3" { expect after.0 == before.0 }
    }
  }

  kept = named_grooves()
  expect not made.is_empty() and kept == saved_steps(tabs[0])
  for step in made { expect kept.any(it => it.1 == step) }
}

// Saves three grooves. Two tabs can leave several with one count of edits, as `are_tied` does.
fn store_three(tab: BrowserTab, are_tied: Bool) {
  kept = List.filled_by(3, i => {
    var music = Preset.morning_commute.groove()
    music.sections[0].set_green(:main_depot, :main, Green { start: 4 + i, length: 9 })
    edited_at = if are_tied { 1 } else { i }
    Kept { id: "{i}", name: "Kept {i}", code: groove_code.encode(music), edited_at }
  })

  tab.store(:local, "grooves", "\{\"kept\":{json.encode(kept)}}")
}

// Each round edits some of the grooves, undoes most of that, and then renames or deletes one.
test "in any session, only an edit to its music moves a groove in the menu" {
  set_time_limit(300s)
  tab = open_blank_tab()
  store_three(tab, are_tied: each(false, true))
  tab.visit("/")
  var dice = random.new(each(0..2)), memory = Memory {}

  // This keeps the place of a groove that has gone, in case it comes back.
  var order = saved_grooves(tab).map(it => it.id)
  endings: List<List<Move>> = [[:rename, :undo, :redo], [:delete, :undo], [:reload, :rename]]
  for round in 0..4 {
    wandering: List<Move> =
      List.filled_by(2 + dice.below(3), _ => [Move.open_own, :compose]).flat_map(it => it)
    moves: List<Move> = wandering
      + List.filled(wandering.size - dice.below(3), Move.undo)
      + endings[round % endings.size]
    for move in moves {
      (before, step) = (saved_grooves(tab), if tab.value("Green from") == "9" { 10 } else { 9 })
      _ = make_move(tab, move, step, edit memory, edit dice)
      after = saved_grooves(tab)
      for kept in after {
        if not order.has(kept.id) or before.any(it => it.id == kept.id and it.code != kept.code) {
          order = [kept.id] + order.filter(it => it != kept.id)
        }
      }

      expect after.map(it => it.id) == order.filter(id => after.any(it => it.id == id))
    }
  }
}

test "a groove that another tab has made the latest stays there, whatever takes it away and back" {
  set_time_limit(120s)
  first = open_tab("/")
  first.type("Green from", "5")
  second = open_tab("/")
  choose(second, "Night Bus")
  second.type("Green from", "6")
  choose(second, "Morning Commute edit 1")
  second.type("Green from", "7")
  second.click("Undo")
  match each(Move.rename, :delete, :undo) {
    :rename => rename_to(first, "Mine")
    :delete => choose(first, "Delete")
    else => first.click("Undo")
  }

  first.click(if first.is_enabled("Undo") { "Undo" } else { "Redo" })
  expect own_names(first) == ["Morning Commute edit 1", "Night Bus edit 1"]
}

test "a redone first edit keeps its place, and a reload opens what any tab showed last" {
  first = open_tab("/")
  first.click("Shuffle the lights")
  second = open_tab("/")
  choose(second, "Night Bus")
  second.click("Shuffle the lights")
  for button in ["Undo", "Redo"] { first.click(button) }
  expect own_names(first) == ["Night Bus edit 1", "Morning Commute edit 1"]
  first.click("Shuffle the lights")
  expect own_names(first) == ["Morning Commute edit 1", "Night Bus edit 1"]

  choose(second, "Rush Hour")
  first.reload()
  expect groove_name(first) == "Rush Hour"
  expect own_names(first) == ["Morning Commute edit 1", "Night Bus edit 1"]
}
