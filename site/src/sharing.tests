import test_tabs { BrowserTab, open_tab }
import ./helpers { groove_name, make_two_sections, saved_song, section_count }
import ./songs { verse_and_chorus, verse_and_chorus_code, with_pins }

with test_tabs

fn copied_code(tab: BrowserTab) -> Text {
  tab.click("Share")
  tab.click("Copy a link")
  link = tab.copied() else panic("nothing was copied")
  link.cut('#').1 else panic("the link has no groove")
}

test "a link opens the same groove in another browser, where edits then outlast a reload" {
  tab = open_tab("/")
  tab.click("Make a green wave")
  friend = open_tab("/#{copied_code(tab)}", browser: "friend")
  expect friend.is_visible("Opened a shared groove.") and friend.address() == "/"
  expect friend.value("Green from") == "11" and groove_name(friend) == "Shared groove"
  friend.type("Green from", "2")
  friend.reload()
  expect friend.value("Green from") == "2" and groove_name(friend) == "Shared edit 1"
}

test "a broken link says so, and leaves the saved groove alone" {
  tab = open_tab("/")
  tab.click("Make a green wave")
  second = open_tab("/#g1-6414")
  expect second.is_visible("That link doesn't hold a groove. It may have been cut short.")
  expect second.value("Green from") == "11"
}

test "Morning Commute's link is what it always was" {
  expect copied_code(open_tab("/")) == "g1-641491073134012f7147c157c109c98949a5e525d8a5357608410"
}

// Opens a link in another browser, which first has to refuse it cut short at each character.
fn open_only_whole(code: Str) -> BrowserTab {
  friend = open_tab("/", browser: "friend")
  for size in 1..code.size {
    friend.visit("/#{code.first_bytes(size)}")
    expect friend.is_visible("That link doesn't hold a groove. It may have been cut short.")
    expect groove_name(friend) == "Morning Commute"
    friend.click("Dismiss")
  }

  friend.visit("/#{code}")
  expect groove_name(friend) == "Shared groove"
  friend
}

test "a song's link holds all of it, and is refused if it's cut short after any character" {
  set_time_limit(120s)
  tab = make_two_sections()
  tab.click("Make a green wave")
  expect saved_song(open_only_whole(copied_code(tab))) == verse_and_chorus()
}

test "a pin outlasts a reload and goes in the link, which is as it always was once it's unpinned" {
  set_time_limit(120s)
  tab = open_tab("/")
  tab.click("Pin")
  tab.reload()
  expect tab.is_checked("Pin")
  friend = open_only_whole(copied_code(tab))
  expect friend.is_checked("Pin") and saved_song(friend) == with_pins([:main_depot])

  tab.click("Pin")
  expect copied_code(tab) == "g1-641491073134012f7147c157c109c98949a5e525d8a5357608410"
}

test "a song's link from before there were pins has none, and is copied as it was" {
  tab = open_tab("/#{verse_and_chorus_code}")
  expect section_count(tab) == 2 and saved_song(tab) == verse_and_chorus()
  expect copied_code(tab) == verse_and_chorus_code
}
