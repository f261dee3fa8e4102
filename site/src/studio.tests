import test_tabs { BrowserTab, css, open_tab, role }

with test_tabs

// These tests tell grooves apart by when Main Street's first light turns green. That's step 1 in
// every preset, and step 3 in this link.
const friends_link = "/#g1-781491073134012f7147c157c129c98949a5e525d8a5357608410"

fn pick(tab: BrowserTab, name: Str) {
  tab.click(css("#grooves"))
  tab.click(role(:menuitemradio, name))
}

// Opens each of the person's own grooves from the menu in a new tab, as they might the next day.
fn kept_grooves() -> List<Text> {
  tab = open_tab("/")
  tab.click(css("#grooves"))
  names = tab.texts(role(:menuitemradio))
  tab.press("escape")
  names[Preset.all.size..].map(name => {
    pick(tab, name)
    tab.value("Green from")
  })
}

test "changing a preset or a friend's groove doesn't lose your own" {
  tab = open_tab("/")
  tab.type("Green from", "5")
  if each(false, true) { pick(tab, "Night Bus") } else { tab.visit(friends_link) }
  tab.type("Green from", "6")
  expect kept_grooves() == ["6", "5"]
}

test "a slip on a preset that's undone at once leaves your own groove as the latest" {
  tab = open_tab("/")
  tab.type("Green from", "5")
  pick(tab, "Night Bus")
  tab.click("Shuffle the lights")
  tab.click("Undo")
  expect kept_grooves() == ["5"]
}

test "Undo in a tab that was left open doesn't erase what another has made since" {
  first = open_tab("/")
  first.type("Green from", "5")
  second = open_tab("/")
  first.type("Green from", "6")
  first.close()
  pick(second, "Night Bus")
  second.click("Undo")
  expect kept_grooves() == ["6"]
}

test "two tabs that take one groove different ways both keep theirs" {
  first = open_tab("/")
  first.type("Green from", "5")
  second = open_tab("/")
  first.type("Green from", "6")
  second.type("Green from", "7")
  expect kept_grooves() == ["7", "6"]
}

type Move = compose | open_preset | open_link | open_latest | undo | redo | reload

// An edit may follow any move, so that there are enough of them to lose.
data Turn { is_second_tab: Bool, move: Move, then_composes: Bool }

// What a person remembers of one tab: whether each step that they could undo or redo was an edit.
data Memory { done: List<Bool> = [], undone: List<Bool> = [] }

// Makes the move, and returns whether it edited the open groove. An edit sets `unused_step`.
fn make_move(tab: BrowserTab, move: Move, unused_step: Int, edit memory: Memory) -> Bool {
  before = tab.value("Green from")
  match move {
    :compose => tab.type("Green from", "{unused_step}")
    :open_preset => pick(tab, "Morning Commute")
    :open_link => tab.visit(friends_link)
    :open_latest => {
      tab.click(css("#grooves"))
      if tab.is_visible("Your latest edit") {
        tab.click("Your latest edit")
      } else {
        tab.press("escape")
      }
    }
    :undo => {
      was_edit = memory.done.pop() else return false
      memory.undone.push(was_edit)
      tab.click("Undo")
      return was_edit
    }
    :redo => {
      was_edit = memory.undone.pop() else return false
      memory.done.push(was_edit)
      tab.click("Redo")
      return was_edit
    }
    :reload => {
      tab.reload()
      memory = Memory {}
      return false
    }
  }

  if tab.value("Green from") != before {
    memory = Memory { done: memory.done + [move == :compose] }
  }

  move == :compose
}

test "whatever two tabs do, a groove that someone made is kept until they edit that very groove" (
  turns: [Turn; 6],
) {
  set_time_limit(120s)

  tabs = [open_tab("/"), open_tab("/")]
  var memories = [Memory {}, Memory {}], made = Set<Text>(), unused_step = 4
  for turn in turns {
    (tab, i) = (tabs[Int(turn.is_second_tab)], Int(turn.is_second_tab))
    moves: List<Move> = if turn.then_composes { [turn.move, :compose] } else { [turn.move] }
    for move in moves {
      before = tab.value("Green from")
      if make_move(tab, move, unused_step, edit memories[i]) {
        _ = made.swap_remove(before)
        if tab.value("Green from") is not "1" | "3" { made.add(tab.value("Green from")) }
      }

      unused_step += 1
    }
  }

  kept = kept_grooves()
  for step in made { expect kept.has(step) }
}
