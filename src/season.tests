import ./samples { july, july_at, two_fields }

fn first_dry_day(season: Season) -> (Size, Int)? {
  (index, spot) = try season.first_to_dry()
  (index, spot.hour / 24)
}

test "the forecast follows each change, and each can be undone" {
  var season = Season(two_fields(), july_at(5, 8))
  expect first_dry_day(season) == (1, 5)
  season.enter(:rain(july(6)), "0.4")
  expect first_dry_day(season) == (1, 7)
  season.enter(:setting(0, :first_percent), "55")
  expect first_dry_day(season) == (0, 3)

  expect season.undo() and first_dry_day(season) == (1, 7)
  expect season.undo() and season.farm.value == two_fields()
  expect not season.undo()
}

test "typing what's there already, or what's refused, leaves nothing to undo" {
  var season = Season(two_fields(), july_at(5, 8))
  season.enter(:well, "600")
  expect season.enter(:well, "lots") fails cell.Unsuitable {}
  expect not season.undo()
}

test "thirst that's over isn't what dries out first" {
  var season = Season(two_fields(), july_at(5, 8))
  season.enter(:rain(july(20)), "9")
  season.set_time(july_at(21, 0))
  expect first_dry_day(season) == (0, 28)
}

test "a season that hasn't begun is forecast from its first day" {
  season = Season(two_fields(), july_at(1, 8))
  expect season.this_hour() == 0 and first_dry_day(season) == (1, 5)
}

test "the forecast grows as later days are looked at" {
  var season = Season(two_fields(), july_at(5, 8))
  season.look_at(season.farm.date_of(500))
  expect season.forecast.weather.size > 500
}
