# Notes

## Rules that must always hold
1. A wedge gets irrigation only while the arm passes over it, so a broken-down arm waters nothing.
2. No wedge holds more than its soil can, and the rest counts as lost. No water goes uncounted: it's
   in the soil, used by the crop, lost, or corrected by a probe.
3. Proposed starts never run more pivots than the well can supply.
4. Each arm resumes exactly where it stopped.
5. A day on which any wedge goes thirsty is never shown as fine.
6. What I typed stays as I typed it. No proposal changes a typed shift, a parked day or an hour that
   has begun. Typing a name changes nothing but that name, and no crash loses what was saved.
7. The crew's sheet says what my table says, and never gives two fields the same name.
8. A proposal never leaves more thirsty days than taking turns would.
9. At the hour of each reading and breakdown that counts, the wedge or the arm is exactly as I saw it.
10. After `x`, no start that came from a proposal is still ahead, and one `u` brings them all back.
11. The screen never passes another day or year off as the present.

## Other rules

### Water
- A day has 24 hours by the wall clock, even when the clocks change. Its rain and crop use are spread
  evenly over them, and water is balanced once an hour.
- The crop drinks at the typed rate until a wedge is empty, however thirsty it is. Until a crop use
  is typed, it's 0.
- Arms turn clockwise only, and always water while they move. A slower arm puts on more. All that's
  pumped reaches the soil, even from a typed shift that overdraws the well.
- Shifts are in whole hours, and `72 6-` runs until midnight. For the soil, the well and the sheet, a
  parked day is like an empty cell.
- A setting applies to the whole table, so a new flow or acreage also changes the days that are past.
- Rain, shifts, readings and breakdowns before the table's first day are kept, but don't count. A
  crop use from before it does.
- Thirst is judged as each hour ends, so a wedge that's thirsty at midnight counts for the day before.
- In choosing the wedge that dries out first, wedges that are as full to a millionth tie, and then
  it's the one that the arm reaches last. Of fields that go thirsty in one hour, the driest is named.

### Readings and breakdowns
- Each is for the selected day, at an hour from 1 to 24. A wedge has at most one reading a day, and a
  field at most one breakdown. The question opens with what's there, an empty answer removes it, and
  Enter leaves the cursor where it is.
- One whose time is still to come is refused, but one that's saved counts.
- A reading sets its wedge after the hour's water is balanced, and before thirst is judged.
- A wedge that's halfway between two of the day's readings follows the one counterclockwise of it. At
  its reading's hour, a wedge gains or loses the same inches as the probed one, stopping at empty and
  at full. That's neither irrigation nor lost water.
- A broken-down arm stopped when it last reached the bearing, looking back to the first day or to the
  end of the last breakdown that counts. If it stood there as that time began and never came round
  again, it stopped then. The time is told rounded down to the minute.
- A bearing where the arm never was in that time is refused, so only a later edit can bring a `?`.

### Proposals
- A whole turn is a circle at the field's usual speed, from the next whole hour at the earliest. It
  skips days that have a shift for that field, and waits until the field's last breakdown is fixed.
  It ends early after a day of rain, if it lessens thirst without the rest. It also ends 21 days
  after the day that planning starts.
- On its first day, a turn runs from its start until the well is taken. On each later day, it takes
  the longest unbroken stretch of hours for which the well has room, or the earliest in a tie. A
  stretch counts only for as many hours as the turn still needs.
- A whole turn is proposed only if it lessens thirst in the 22 days that planning looks at, counted
  as how far below their level the wedges are, hour by hour. Its start is the one with the least
  thirst until the turn is done, then the least lost water, and then the earliest.
- Only a whole turn carries a shift on, and only an accepted one at the field's usual speed that ends
  at the next whole hour. It leaves no gap, and is weighed like any other start, so a field that can
  wait may still stop. The cell is shown, edited and accepted as one shift, and Delete empties it,
  past hours and all.
- Taking turns is tried only if whole turns leave a thirsty day in the 14. It begins at the first
  midnight from the next whole hour on, and fills empty cells at each field's usual speed. Fields
  that are as dry to a millionth pick in table order. Shifts are then dropped, earliest first, where
  that adds no thirst and no thirsty day, and whole turns fill the time that's left, unless they add
  a thirsty day. That plan is proposed if it has fewer thirsty days, even if it leaves more thirst
  after them.
- A field that wouldn't go thirsty in the 22 days gets no shifts.
- The 14 days begin today. If the first day is still to come they begin there, and a proposal calls
  them "the first 14 days".
- While a proposal is open, the colors include it, and it's worked out again at each change and each
  hour. It isn't saved, and no sheet is made, until it's accepted, or dropped with Esc or `p`.
- A proposed or accepted shift that's repeated with `r`, typed over, or opened and kept with Enter,
  counts as typed there, even if it's the same as before.
- `x` goes by the clock, so it also clears accepted shifts that are ahead but before the first day.
  A shift that it ends early counts as cleared. With nothing to clear, it adds no step to undo.

### The screens
- Enter edits a cell, Delete clears it, and `r` repeats the one above. Page Up and Page Down move by
  a week, and `t` goes to today. Undo reaches back to when the program was opened.
- Typing a first day, or undoing a change of it, selects today, or the first day if that's later.
  Typing a new one also says to check each field's first soil and arm.
- If the selected day isn't in today's year, the table and the wedges screen show its year.
- If no crop use is typed on any day and no field goes thirsty, the top line says that none is typed.
- A wedge is yellow within 10 points above the thirsty level, and blue from 95%.
- Water lost is shown as inches over the whole field, from the first day through the selected one.
  For a field that has a reading, the wedges screen totals what probes corrected in the same way.
- A name that another field has is refused, ignoring case and how an accent was typed. A saved farm
  with such names opens and can be edited.
- A name that's too wide loses its middle, and keeps its last five characters. It has 12 columns on
  the top line, 16 in the table and the setup, and 36 elsewhere. The sheet has it whole.
- Numbers have wide ranges, to catch slips, and the line under the table gives each cell's.
- The clock is read every 10 seconds.

### Files
- A sheet runs from Monday to Sunday, and replaces any earlier one for that week. It starts and stops
  its own pivots, so one that runs through Sunday midnight has a stop on one sheet and a start on
  the next. A breakdown only corrects its bearings, and adds a line on the day of the fix.
- Only one copy of the program can have a farm open. A damaged farm.json is refused and left alone.
  It's read only on opening, so the next save overwrites whatever else has changed it since.
- If a save fails, the screen says so, and it's tried again every 10 seconds. If it still fails on
  quitting, the farm is printed and the exit code is 1, or that of the signal that stopped it.
