import test_tabs { BrowserTab, css, open_tab }

with test_tabs

// These tests tell grooves apart by when Main Street's first light turns green. That's step 1 in
// every preset, and step 3 in this link.
const friends_link = "/#g1-781491073134012f7147c157c129c98949a5e525d8a5357608410"

fn pick(tab: BrowserTab, name: Str) {
  tab.click(css("#grooves"))
  tab.click(name)
}

// Opens each of the person's own grooves from the menu in a new tab, as they might the next day.
fn kept_grooves() -> List<Text> {
  tab = open_tab("/")
  tab.click(css("#grooves"))
  names = tab.texts(css("[role=menuitemradio]"))
  tab.press("escape")
  names[Preset.all.size..].map(name => {
    pick(tab, name)
    tab.value("Green from")
  })
}

test "changing a preset or a friend's groove doesn't lose your own" {
  tab = open_tab("/")
  tab.type("Green from", "5")
  if each(false, true) { pick(tab, "Night Bus") } else { tab.visit(friends_link) }
  tab.type("Green from", "6")
  expect kept_grooves() == ["6", "5"]
}

test "a slip on a preset that's undone at once leaves your own groove as the latest" {
  tab = open_tab("/")
  tab.type("Green from", "5")
  pick(tab, "Night Bus")
  tab.click("Shuffle the lights")
  tab.click("Undo")
  expect kept_grooves() == ["5"]
}

test "Undo in a tab that was left open doesn't erase what another has made since" {
  first = open_tab("/")
  first.type("Green from", "5")
  second = open_tab("/")
  first.type("Green from", "6")
  first.close()
  pick(second, "Night Bus")
  second.click("Undo")
  expect kept_grooves() == ["6"]
}

test "two tabs that take one groove different ways both keep theirs" {
  first = open_tab("/")
  first.type("Green from", "5")
  second = open_tab("/")
  first.type("Green from", "6")
  second.type("Green from", "7")
  expect kept_grooves() == ["7", "6"]
}
