// The farm as it's being edited, with its forecast and the changes that can be undone.
import time { Date }
import zone { LocalTime }
import ./cell { Cell }
import ./farm { Farm, Field }
import ./forecast { DrySpot, Forecast }

// How far ahead to look for thirst.
pub const outlook_days = 21

// The forecast goes this far past any day that's looked at, so that it fills a tall screen.
const spare_days = 100

// The large values are Frozen because the screen copies its state for every key.
pub type Season {
  pub readonly farm: Frozen<Farm>,
  pub readonly now: LocalTime,
  pub readonly forecast: Frozen<Forecast>,
  // For each field, where it's next thirsty.
  pub readonly dry_spots: List<DrySpot?> = [],
  // This goes up at every change to the farm, even an undo.
  pub readonly revision: Int = 0,
  furthest: Date,
  past: List<Frozen<Farm>> = [],
}

pub fn Season.new(take farm: Farm, now: LocalTime) -> Season {
  forecast = Frozen.of(Forecast(farm, 0))
  var season = Season { farm: Frozen.of(farm), now, forecast, furthest: now.date }
  season.refresh()
  season
}

// The hour that's under way, or the first of all if the season hasn't begun.
pub fn Season.this_hour(self) -> Int { max(@farm.day_of(@now.date) * 24 + @now.time.hour, 0) }

fn Season.refresh(edit self) {
  hour = @this_hour()
  last_day = max(@farm.day_of(@furthest), hour / 24)
  @forecast = Frozen.of(Forecast(@farm.value, last_day + 2 * spare_days))
  @dry_spots = List.filled_by(@farm.fields.size, index => {
    @forecast.first_dry(@farm.value, index, hour, hour + outlook_days * 24)
  })
}

// Makes sure that the forecast reaches well past this date.
pub fn Season.look_at(edit self, date: Date) {
  if date > @furthest { @furthest = date }
  if @farm.day_of(date) + spare_days > @forecast.weather.size { @refresh() }
}

pub fn Season.set_time(edit self, now: LocalTime) {
  hour = @this_hour()
  @now = now
  if @this_hour() != hour { @refresh() }
}

fn Season.replace_farm(edit self, take farm: Farm) {
  if farm == @farm.value { return }
  @past.push(replace(edit @farm, Frozen.of(farm)))
  @revision += 1
  @refresh()
}

pub fn Season.enter(edit self, cell: Cell, text: Str) {
  var farm = copy @farm.value
  cell.enter(edit farm, text)
  @replace_farm(farm)
}

pub fn Season.add_field(edit self) {
  var farm = copy @farm.value, number = 1
  while farm.fields.any(field => field.name == "Field {number}") { number += 1 }
  farm.fields.push(Field { name: "Field {number}" })
  @replace_farm(farm)
}

pub fn Season.remove_field(edit self, index: Size) {
  var farm = copy @farm.value
  _ = farm.fields.remove(index)
  @replace_farm(farm)
}

// Returns false if there's nothing to undo.
pub fn Season.undo(edit self) -> Bool {
  @farm = @past.pop() else return false
  @revision += 1
  @refresh()
  true
}

// The field that goes thirsty soonest, by its position, and where it does.
pub fn Season.first_to_dry(self) -> (Size, DrySpot)? {
  var first: (Size, DrySpot)? = none
  for index, found in @dry_spots {
    spot = found else continue
    if first is some((_, earlier)) and earlier.hour <= spot.hour { continue }
    first = (index, spot)
  }

  first
}
