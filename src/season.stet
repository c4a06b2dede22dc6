// The farm as it's being edited, with its forecast and the changes that can be undone.
import time { Date }
import zone { LocalTime }
import ./cell { Cell }
import ./farm { Farm, Field }
import ./forecast { DrySpot, Forecast }
import ./planner
import ./proposal { Proposal }

// How far ahead to look for thirst.
pub const outlook_days = 21

// The forecast goes this far past any day that's looked at, so that it fills a tall screen.
const spare_days = 100

// The large values are Frozen because the screen copies its state for every key.
pub type Season {
  pub readonly farm: Frozen<Farm>,
  pub readonly now: LocalTime,
  // While starts are being proposed, they're worked out again at each change, and the forecast
  // includes them.
  pub readonly proposal: Frozen<Proposal>? = none,
  pub readonly forecast: Frozen<Forecast>,
  // For each field, where it's next thirsty.
  pub readonly dry_spots: List<DrySpot?> = [],
  // This goes up at every change to the farm, even an undo.
  pub readonly revision: Int = 0,
  furthest: Date,
  past: List<Frozen<Farm>> = [],
}

pub fn Season.new(take farm: Farm, now: LocalTime) -> Season {
  forecast = Frozen.of(Forecast(farm, 0))
  var season = Season { farm: Frozen.of(farm), now, forecast, furthest: now.date }
  season.refresh()
  season
}

// The hour that's under way, or the first of all if the season hasn't begun.
pub fn Season.this_hour(self) -> Int { max(@farm.day_of(@now.date) * 24 + @now.time.hour, 0) }

// The first whole hour that hasn't begun.
pub fn Season.next_hour(self) -> Int {
  max(@farm.day_of(@now.date) * 24 + @now.time.ms_since_midnight().ceil_div(3_600_000), 0)
}

// The farm with any proposed shifts in it.
pub fn Season.shown(self) -> read Farm {
  if @proposal is some(open) { open.planned } else { @farm.value }
}

fn Season.refresh(edit self) {
  if @proposal is not none {
    @proposal = Frozen.of(planner.propose(@farm.value, @next_hour()))
  }

  hour = @this_hour()
  last_day = max(@farm.day_of(@furthest), hour / 24)
  @forecast = Frozen.of(Forecast(@shown(), last_day + 2 * spare_days))
  @dry_spots = List.filled_by(@farm.fields.size, index => {
    @forecast.first_dry(@shown(), index, hour, hour + outlook_days * 24)
  })
}

// Makes sure that the forecast reaches well past this date.
pub fn Season.look_at(edit self, date: Date) {
  if date > @furthest { @furthest = date }
  if @farm.day_of(date) + spare_days > @forecast.weather.size { @refresh() }
}

pub fn Season.set_time(edit self, now: LocalTime) {
  hours = (@this_hour(), @next_hour())
  @now = now
  if (@this_hour(), @next_hour()) != hours { @refresh() }
}

fn Season.replace_farm(edit self, take farm: Farm) {
  if farm == @farm.value { return }
  @past.push(replace(edit @farm, Frozen.of(farm)))
  @revision += 1
  @refresh()
}

pub fn Season.enter(edit self, cell: Cell, text: Str) {
  var farm = copy @farm.value
  cell.enter(edit farm, text)
  @replace_farm(farm)
}

pub fn Season.add_field(edit self) {
  var farm = copy @farm.value, number = 1
  while farm.fields.any(field => field.name == "Field {number}") { number += 1 }
  farm.fields.push(Field { name: "Field {number}" })
  @replace_farm(farm)
}

pub fn Season.remove_field(edit self, index: Size) {
  var farm = copy @farm.value
  _ = farm.fields.remove(index)
  @replace_farm(farm)
}

pub fn Season.propose(edit self) {
  @proposal = Frozen.of(Proposal(@farm.value))
  @refresh()
}

pub fn Season.drop_proposal(edit self) {
  @proposal = none
  @refresh()
}

// The proposed shifts become typed ones, as one change.
pub fn Season.accept_proposal(edit self) {
  open = @proposal.take() else return
  @replace_farm(open.planned)
}

// Returns false if there's nothing to undo.
pub fn Season.undo(edit self) -> Bool {
  @farm = @past.pop() else return false
  @revision += 1
  @refresh()
  true
}

// The field that goes thirsty soonest, by its position, and where it does.
pub fn Season.first_to_dry(self) -> (Size, DrySpot)? {
  var first: (Size, DrySpot)? = none
  for index, found in @dry_spots {
    spot = found else continue
    if first is some((_, earlier)) and earlier.hour <= spot.hour { continue }
    first = (index, spot)
  }

  first
}

// Of the days that starts are proposed for, those on which some field is thirsty.
pub fn Season.thirsty_days(self) -> Int {
  today = @this_hour() / 24
  var count = 0
  for day in today..today + planner.start_days {
    if @forecast.is_thirsty(day) { count += 1 }
  }

  count
}
