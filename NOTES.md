# Notes

## Open questions
SPEC.md is a short brief. These are the guesses that its owner should look at first.

- **Is speed in degrees a day?** It is here, so 72 is a turn in five days. Many pivot panels take a
  percentage instead, which the crew would have to convert.
- **May a start fall at night?** It may here, on any whole hour, so that the well isn't left idle.
- **May she type more than the well supplies?** She may, since it can be a record of what happened.
  The table and the crew's sheet flag it, and the soil is still credited with each pivot's full flow.
- **Does all the pumped water reach the soil?** It does here. Nothing is taken off for wind or
  evaporation.
- **Should a setting apply only from the day it's changed?** It applies to the whole table here, so
  a new flow or acreage also changes the days that are past.
- **May two fields have the same name?** They may here, but the crew's sheet then can't tell them
  apart. Nor can the table, if long names differ only at the end: "Johnson Farm Pivot 1" and its
  neighbor both show as "Johnson Farm Pi…". Such a name could be refused.
- **Should a speed of 0 keep proposals off that day?** It only empties the cell here, so a start may
  be proposed on a day when she meant the arm to stay parked. The 0 could be kept as a typed shift.
- **Should a later first day keep the crop use from before it?** It doesn't here. Until she types one
  again, the use is 0.00 and nothing looks thirsty. The arms also go back to their first bearings.
- **Should a field be watered early to free the well for another?** It isn't here, if that loses
  water. So on a tight well, a proposal can have thirsty days that taking turns from today would
  avoid.
- **Is a stop at Sunday midnight acceptable?** Each sheet ends with every pivot off, since next week
  may yet change. A crew that has the next sheet by then can let a pivot run on.

## Rules that must always hold
1. A wedge gets irrigation only while the arm passes over it.
2. No wedge holds more than its soil can. The rest counts as lost, and no water goes uncounted.
3. Proposed starts never run more pivots than the well can supply.
4. Each arm resumes exactly where it stopped.
5. A day on which any wedge goes thirsty is never shown as fine.
6. What I typed stays as I typed it: no proposal changes it, and no crash loses what was saved.
7. The crew's sheet says what my table says.

## Other rules
- A day has 24 hours by the wall clock, even when the clocks change. Its rain and crop use are spread
  evenly over them, and water is balanced once an hour.
- The crop drinks at the typed rate until a wedge is empty, however thirsty it is. Until a crop use
  is typed, it's 0.
- Arms turn clockwise only, and always water while they move. A slower arm puts on more.
- An arm has at most one shift a day, in whole hours. A speed of 0 parks it.
- A wedge is thirsty when it's less full than the field's level, which starts at 50%. It's yellow
  within 10 points above that, and blue from 95%.
- Thirst is judged as each hour ends, so a wedge that's thirsty at midnight counts for the day before.
- The wedge that dries out first is the driest one in the first thirsty hour of the next 21 days.
  Wedges that are as full to a millionth tie, and then it's the one that the arm reaches last.
- Water lost is shown as inches over the whole field, from the first day through the selected one.
- A proposed turn is a whole circle at the field's usual speed, from the next whole hour at the
  earliest. It pauses while the well is taken and on days that have a typed shift for that field. It
  ends early after a day of rain, if it lessens thirst without the rest. It also ends 21 days after
  the day that planning starts.
- A turn is proposed only if it lessens thirst in that time, counted as how far below their level
  the wedges are, hour by hour. Its start is the one with the least thirst until the turn is done,
  then the least lost water, and then the earliest.
- While proposals are shown, the colors include them, and they're worked out again at each change
  and each hour. They aren't saved, and no sheet is made, until they're accepted or dropped.
- A proposed shift that's repeated with `r`, or opened and kept with Enter, counts as typed there.
- A sheet runs from Monday to Sunday, and replaces any earlier one for that week. It starts and stops
  its own pivots, so one that runs through Sunday midnight has a stop on one sheet and a start on
  the next.
- What's typed for days before the table's first is kept, but doesn't count.
- Numbers have wide ranges, to catch slips, and the line under the table gives each cell's.
- Undo reaches back to when the program was opened.
- Only one copy of the program can have a farm open. A damaged farm.json is refused and left alone.
  It's read only on opening, so the next save overwrites whatever else has changed it since.
- If a save fails, the screen says so, and it's tried again every 10 seconds. If it still fails on
  quitting, the farm is printed and the exit code is 1, or that of the signal that stopped it.
