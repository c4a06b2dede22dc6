// The keys as a whole. Each subject of the screens has its own file in view_tests/.
import ./keyboard { down, right }
import ./view_tests/driver { frame_after, open_example, open_two_fields, screen_after, to_acres }

test "each screen lists its keys on its last line" {
  (keys, listed) = each<(Text, Text)>(
    ("", " p plan x clear c sheet w wedge b breakdown s setup r repeat t now u undo q quit"),
    ("p", " a accept the starts Esc drop them x clear w wedges b breakdown s setup q quit"),
    ("s", " Enter edit  n new field  x remove field  u undo  Esc table  q quit"),
    ("s{down}{down}", " Enter edit  Esc table"),
    (
      "{right}{right}w",
      " ↑↓ wedge  ←→ day  m reading  b breakdown  r repeat  u undo  Esc table  q quit",
    ),
  )
  expect screen_after(keys).trim_end().lines().last() == listed
}

test "a draft and the question about removing a field list their own keys" {
  expect screen_after("1").trim_end().ends_with(" Enter keep  Esc cancel")
  expect screen_after("s{to_acres}x").contains(" y remove it  Esc keep it")
}

test "the keys for readings and breakdowns are listed, and so is the last key" {
  keys = screen_after(each("", "p", "{right}{right}w")).trim_end().lines().last() else ""
  expect keys.contains("b breakdown") and keys.ends_with("q quit")
  expect keys.contains("m reading") == keys.contains("Esc table")
}

test "x is listed with the table's keys, whether or not starts are proposed" {
  keys = screen_after(each("", "p")).trim_end().lines().last() else ""
  expect keys.contains("x clear") and keys.ends_with("q quit")
}

fn any_deed() -> Text { each<Text>("p", "a", "x", "u", "s{to_acres}xy") }

test "after any three deeds, a key that a message names does what the message says" {
  set_time_limit(120s)
  var app = open_example(11, "pa")
  for keys in [any_deed(), any_deed(), any_deed()] {
    before = copy app.season.farm.value
    _ = frame_after(edit app, keys)
    some(:done(message)) = app.notice else continue
    for key in message.words().filter(word => word is "p" | "u" | "c") {
      var obeyed = copy app
      _ = frame_after(edit obeyed, key)
      expect match key {
        "p" => obeyed.season.proposal is not none
        "u" => obeyed.season.farm.value == before
        else => obeyed.sheet_to_save is not none
      }
    }
  }
}

test "no keys on any screen size make the view panic" (choices: List<u8>, width: u8, height: u8) {
  set_time_limit(120s)
  var app = open_two_fields(), session = ui.Session.new((Int(width), Int(height)))
  _ = session.render((edit provider) => with ui.View = edit provider { show(edit app) })
  for choice in choices[..min(choices.size, 60)] {
    events = session.active_events()
    session.send_event(events[choice % events.size])
    _ = session.render((edit provider) => with ui.View = edit provider { show(edit app) })
  }
}
