import ./songs { without_pins }

const morning_code = "g1-6414" + "91" + "073134012f7147c157c1" + "09c98949a5e525d8a5" + "357608410"

test "a link that has been shared keeps its meaning" {
  expect decode(morning_code) == Preset.morning_commute.groove()
}

test "the tables that a link counts in keep their order" {
  expect Vehicle.all.map(it => it.name).join(" ") == "taxi coupe scooter van bus truck sweeper"
  expect Scale.all.map(it => it.name).join(" ")
    == "major_pentatonic minor_pentatonic dorian lydian hirajoshi"
}

test "every groove reads back" (any_groove: Groove) {
  for groove in [any_groove, without_pins(any_groove)] { expect decode(encode(groove)) == groove }
}

test "a code that's cut short, too long or out of range is refused" {
  for size in 0..morning_code.size { expect decode(morning_code.first_bytes(size)) is none }
  expect decode(morning_code + "0") is none
  expect decode(morning_code.replace("g1-64", "g1-00")) is none
  expect decode(morning_code.replace("09c9", "0ec9")) is none
  expect decode(morning_code.replace("0731", "é731")) is none
}

const song_code = "g2-641491"
  + "2"
  + "1"
  + "073134012f7147c157c1"
  + "09c98949a5e525d8a5"
  + "357608410"
  + "f"
  + "073134012f7147c157c1"
  + "09c98949a5e525d8a5"
  + "a57608410"

test "a song's link keeps its meaning" {
  var song = Preset.morning_commute.groove()
  first = Section { ..song.sections[0], bars: 2 }
  song.sections = [first, Section { ..first, bars: 16, degrees: [10, 5, 7, 6, 0, 8, 4, 1, 0] }]
  expect decode(song_code) == song
}

test "Mute needs a song's layout, even in one section of 8 bars" {
  var muted = Preset.morning_commute.groove()
  muted.sections[0].stream(:main).is_muted = true
  expect decode("g2-641491170733{morning_code[13..]}") == muted
  expect decode(morning_code.replace("0731", "0733")) is none
}

test "any groove's code is refused if it's cut short anywhere" (groove: Groove) {
  for code in [encode(groove), encode(without_pins(groove))] {
    for size in 0..code.size { expect decode(code.first_bytes(size)) is none }
  }
}

test "a code with no sections, nine, or a plain groove in a song's layout is refused" {
  settings = morning_code[9..]
  expect decode("g2-6414918" + "7{settings}".repeat(8)) is not none
  for count in [0, 1, 9] {
    expect decode("g2-641491{count}" + "7{settings}".repeat(count)) is none
  }
}

test "a link with pins keeps its meaning" {
  var song = Preset.morning_commute.groove()
  song.sections.push(song.sections[0])
  song.sections[1].is_pinned(:main_mill) = true
  song.sections[1].is_pinned(:garden_mill) = true
  settings = morning_code[9..]
  expect decode("g3-64149127{settings}0000000007{settings}010000001") == song
}

test "the layout for pins is refused if it has none, or a pin that's neither on nor off" {
  start = "g3-64149117{morning_code[9..]}"
  expect decode("{start}100000000") is not none
  for pins in ["000000000", "120000000", "1000000000"] { expect decode(start + pins) is none }
}

test "no preset has a pin" {
  for preset in Preset.all { expect preset.groove() == without_pins(preset.groove()) }
}
