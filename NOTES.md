# Notes

## Open questions
None.

## Rules that must always hold
1. A wedge gets irrigation only while the arm passes over it.
2. No wedge holds more than its soil can, and the rest counts as lost. No water goes uncounted: it's
   in the soil, used by the crop, lost, or corrected by a probe.
3. Proposed starts never run more pivots than the well can supply.
4. Each arm resumes exactly where it stopped.
5. A day on which any wedge goes thirsty is never shown as fine.
6. What I typed stays as I typed it: no proposal changes it, and no crash loses what was saved.
7. The crew's sheet says what my table says.
8. A day that I parked stays parked.
9. A proposal never leaves more thirsty days than taking turns would.
10. No sheet gives two fields the same name.
11. At the hour of each reading and breakdown that counts, the wedge or the arm is exactly as I saw it.
12. A broken-down arm waters nothing.
13. After `x`, no start that came from a proposal is still ahead.
14. One `u` brings back all that `x` cleared.
15. Typing a name changes nothing but that name.
16. A proposal changes no shift that I typed, and no hour that has begun.
17. The screen never passes another day or year off as the present.

## Other rules
- A day has 24 hours by the wall clock, even when the clocks change. Its rain and crop use are spread
  evenly over them, and water is balanced once an hour.
- The crop drinks at the typed rate until a wedge is empty, however thirsty it is. Until a crop use
  is typed, it's 0.
- Arms turn clockwise only, and always water while they move. A slower arm puts on more. All that's
  pumped reaches the soil, even from a typed shift that overdraws the well.
- A setting applies to the whole table, so a new flow or acreage also changes the days that are past.
- Changing the first day leaves each field's first soil and arm as typed, and says to check them.
- Typing a first day, or undoing a change of it, selects today, or the first day if that's later.
  Other undos leave the selected day alone.
- If the selected day isn't in today's year, the table and the wedges screen show its year.
- If no crop use is typed on any day and no field goes thirsty, the top line says that none is typed.
- An arm has at most one shift a day, in whole hours. A typed 0 is a shift that parks it all day.
  For the soil, the well and the sheet, that's like an empty cell.
- A wedge is thirsty when it's less full than the field's level, which starts at 50%. It's yellow
  within 10 points above that, and blue from 95%.
- Thirst is judged as each hour ends, so a wedge that's thirsty at midnight counts for the day before.
- The wedge that dries out first is the driest one in the first thirsty hour of the next 21 days.
  Wedges that are as full to a millionth tie, and then it's the one that the arm reaches last.
  Its time is "now" only if it's the present hour.
- Water lost is shown as inches over the whole field, from the first day through the selected one.
- A wedge has at most one probe reading a day. It sets the wedge as the hour before it ends, after
  the water is balanced and before thirst is judged.
- Every other wedge follows the nearest one that has a reading that day, or in a tie the one
  counterclockwise of it. At that reading's hour it gains or loses the same inches, stopping at empty
  and at full. That's neither irrigation nor lost water.
- What the probes corrected is totaled like water lost, and is shown for a field that has a reading.
- A field has at most one breakdown a day. Its arm stopped when it last reached that bearing, looking
  back to the first day or to the end of the last breakdown that counts. If it stood there as that
  time began and never came round again, it stopped then. The time is told rounded down to the minute.
- A breakdown at a bearing where the arm never was in that time is refused. If a later edit makes
  that so, it's kept but doesn't count.
- A breakdown leaves the shifts, the Well column and the sheet's starts and stops as typed. The sheet
  has the true bearings, and a line on the day of the fix.
- A reading or a breakdown whose time is still to come is refused, but one that's saved counts.
  Before such a breakdown, that field's whole turns wait for the fix. It still takes turns as usual.
- Enter on a reading or a breakdown leaves the cursor where it is.
- A proposed turn is a whole circle at the field's usual speed, from the next whole hour at the
  earliest. It skips days that have a shift for that field. It ends early after a day of rain, if it
  lessens thirst without the rest. It also ends 21 days after the day that planning starts.
- On its first day, a turn runs from its start until the well is taken. On each later day, it takes
  the longest unbroken stretch of hours for which the well has room, or the earliest in a tie. A
  stretch counts only for as many hours as the turn still needs.
- A turn may begin by carrying on an accepted shift in any plan that has whole turns, but taking turns
  never does. That start is weighed like any other, so a field that can wait may still stop.
- A cell that's carried on is edited as the whole shift. Delete empties it, past hours and all.
- A whole turn is proposed only if it lessens thirst in that time, counted as how far below their
  level the wedges are, hour by hour. Its start is the one with the least thirst until the turn is
  done, then the least lost water, and then the earliest.
- If those turns leave a thirsty day in the 14 that begin today, taking turns is tried too. At each
  midnight from the next whole hour on, the fields pick driest first, to a millionth, and in a tie
  in table order. Each runs all day at its usual speed if its cell is empty and the well has room
  all day. Shifts are then dropped, earliest first, where that adds no thirst and no thirsty day,
  and whole turns fill the time that's left, unless they add a thirsty day. That plan is proposed
  if it has fewer thirsty days, added up over the fields, even if it leaves more thirst after them.
- If the first day is still to come, the 14 days are the table's first, and a proposal calls them
  "the first 14 days".
- A field that wouldn't go thirsty in the 22 days that planning looks at gets no shifts.
- While proposals are shown, the colors include them, and they're worked out again at each change
  and each hour. They aren't saved, and no sheet is made, until they're accepted or dropped.
- A proposed or accepted shift that's repeated with `r`, typed over, or opened and kept with Enter,
  counts as typed there, even if it's the same as before. So `x` leaves it.
- `x` goes by the clock, so it also clears accepted shifts that are ahead but before the first day.
  A shift that it ends early counts as cleared. With nothing to clear, it adds no step to undo.
- A sheet runs from Monday to Sunday, and replaces any earlier one for that week. It starts and stops
  its own pivots, so one that runs through Sunday midnight has a stop on one sheet and a start on
  the next.
- Rain, shifts, readings and breakdowns before the table's first day are kept, but don't count. A
  crop use from before it holds until the next one.
- A name that another field has is refused, ignoring case and how an accent was typed. A saved farm
  with such names opens and can be edited, but gets no sheet until they differ.
- A name that's too wide loses its middle, and keeps its last five characters. It has 12 columns on
  the top line, 16 in the table and the setup, and 36 elsewhere. The sheet has it whole.
- Numbers have wide ranges, to catch slips, and the line under the table gives each cell's.
- Undo reaches back to when the program was opened.
- Only one copy of the program can have a farm open. A damaged farm.json is refused and left alone.
  It's read only on opening, so the next save overwrites whatever else has changed it since.
- If a save fails, the screen says so, and it's tried again every 10 seconds. If it still fails on
  quitting, the farm is printed and the exit code is 1, or that of the signal that stopped it.
