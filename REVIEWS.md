# Reviews

Nothing here is still open. The three bugs are fixed, and so are idling a running arm and typing over
a name. The owner settled the other questions as the program has them.

## 8 January 2027, of acb216e

One small bug was seen. No panic was, and no water that didn't add up.

### Bug: thirst that's weeks away is said to be "now"
- **Input:** Open the example farm with `--today 2027-07-11`. In the setup, make the first day
  2027-08-01 and Home Place's first soil 50%. Go back to the table.
- **Right answer:** "It's thirsty from Sun 1 Aug 00:00". That's its first thirsty hour, three weeks
  from today, and the table knows nothing of today's soil.
- **What it did:** It says "It's thirsty from now", and the top line says "First to dry: Home Place
  350-360°, now". The other two fields have their right dates in August.

### For the owner to decide
Each of these was seen, and the notes allow it, but it could hurt. The worst is first.

1. **Should a breakdown be able to last more than a turn?** Take one field of 120 acres, 800 gal/min
   and 5 in of soil, 80% full with its arm at 0° on 1 July. Type a use of 0.35, and 180°/day through
   10 July. The arm stands at 90° from noon on the 7th, so type `90 at 24` on the 10th. It says
   "Stopped Fri 9 Jul 12:00.", and shows 11 and 12 July at 59% and 52%. They're really thirsty, at
   45% and 38%. Only deleting the lost turn's shifts mends that.
2. **Should planning afresh idle a running arm until midnight?** Accept the example's plan on
   11 July, and press `x` at 00:30 on the 15th. Quail Run and Section 9 stop at 01:00, and the new
   proposal leaves the well idle for 23 hours. With nothing else changed, 2 thirsty days become 4.
   Just after 10:00 they become 3. This is NOTES.md's first question. `--today` hides it, so it was
   tried by the clock, with the farm's dates moved.
3. **Should a proposal give a thirsty field no water at all?** Only thirsty days are weighed against
   taking turns, not how dry they are. Take a well of 1000, a use of 0.20 from a first day of 7 July,
   and two fields of 120 acres and 800 gal/min:

   | Field | Usual speed | First soil | First arm | Soil holds |
   |-|-|-|-|-|
   | A | 36 | 69% | 217° | 8 in, but 2.5 at 140-180° |
   | B | 20 | 97% | 79° | 5 in, but 2.5 at 90-130° |

   On 11 July, `p` runs B for 18 days and A never. Both end the 14 days with an empty wedge, and B
   loses 3 in. By my model, taking turns has the same 23 thirsty days with under half the thirst,
   and ends with the driest wedges at 53% and 24%.
4. **Should `x` say that a saved sheet is out of date?** After `p`, `a`, `c` and `x`, the sheet's file
   still tells the crew to start the cleared shifts, until `c` is pressed again.
5. **Should a save notice that the files were replaced?** A farm.json that's restored while the farm
   is open is overwritten at the next change. If the whole folder is replaced by a copy, a second
   window can open it too, and rain typed there is lost when the first saves. Neither warns.
6. **Should names that differ only in spacing count as one?** Beside "Quail Run", the same name is
   accepted with two spaces, a no-break space or an added zero-width space. The crew couldn't tell
   them apart.

Smaller things: the clock is read every 10 seconds, so `x` at 10:00:03 ended a shift at 10:00 and not
11:00. A field that begins the first day at 49% under 2 in of rain isn't shown as thirsty.

### What else was tried
All of it was on the built program, in a terminal.
- 300 drawn farms with rain, sandy wedges and parked days, but no readings or breakdowns, each through
  `p`, `a`, `x` and `u`. The percentages matched a separate model, every field that got shifts was
  helped, `x` left just the typed shifts, and `u` brought back the saved farm.
- `x` twice and with a proposal open, odd numbers, hours and names, a paste, and keys typed at once.
- Screens from 1 by 1 to 300 by 170, the extreme numbers, and 27 years of days. Forty fields at
  1, 360 and 999°/day each propose in under half a second.
- An empty and a cut farm.json, one that links out of its folder, and a second copy through a link,
  which were all refused. With its folder removed, it said so, and saved once that was back.

## 8 January 2027, a second review, of 1f51f01

This one looked where the first didn't. Two bugs were seen, and no panic. The code hasn't changed, so
the bug and the questions above still stand.

### Bug 1: a proposal runs an arm 2 hours a day, while the well is idle for 18
- **Input:** Open a new farm with `--today 2027-07-11`. Add "Small" with 15 acres and "Big" with
  800 gal/min, and leave the other settings, so that the well runs one at a time. Type a use of 0.2,
  and `720 2-6` for Small on each day from 11 July to 1 August. Press `p`.
- **Right answer:** Big runs in the free hours from 06:00. Typing `72 6-` for it on each of the 14
  days stays within the well, and leaves none of them thirsty. README.md allows that a better plan
  may exist, but NOTES.md has a turn pause "while the well is taken", and no owner would want a field
  dried out beside an idle well.
- **What it did:** It proposes `6-24` on the first day, and then `0-2` on each of the next 21. Seven
  of the 14 days are thirsty, and Big falls to 24% on 24 July and 0% on the 30th. With Small at
  `720 6-10`, it proposes `0-6` and leaves 7 thirsty days, where `10-24` leaves 2.

### Bug 2: undoing a mistyped year leaves the table in that year
- **Input:** Open the example farm with `--today 2027-07-11`. Press `s`, enter 2028-07-05 as the first
  day, and press `u` and `s`. Move to the rain of 11 Jul, enter 2, and press `c`.
- **Right answer:** The table is back in July 2027, where it was before the slip, or at least shows
  that it's in another year.
- **What it did:** It shows July 2028, with no year anywhere on the screen. The rain is saved under
  2028-07-11, so this season doesn't get it, and the sheet is crew-2028-07-10.txt. Before typing, the
  signs are the weekdays, soil at 0% and no mark for today. `t` goes back.

### For the owner to decide
Each was seen on the example farm, with today as 11 July unless it says otherwise. The notes allow
them, but they could hurt. The worst is first.

1. **Should a reading outweigh last night's, from across the field?** In Home Place, type `40 at 24`
   for 350-360° on 9 July, and 11 July is thirsty at 32%. Then type `85 at 6` for 170-180° on the
   10th. The wedge that was probed dry six hours before gains nearly an inch, and 11 July shows as
   not thirsty, at 51%. Had the first been `40 at 1` on the 10th, it would stay at 32%.
2. **Should the count of thirsty days rely on water that the well hasn't got?** Press `p` and `a`,
   lower the well to 1000, and press `p`. It says "No start would help yet, and 2 of the next 14 days
   are thirsty." All 14 overdraw the well, as the Well column marks. After `x`, the plan that fits
   the well has 9 thirsty days.
3. **Should a second wet reading make a day thirsty?** With today as 15 July, type `80 at 1` for Home
   Place's 350-360° on the 14th, and that day shows 75%. Add `76 at 23` for 340-350°, which agrees,
   and it turns red at 49%. Half the field now waits until 23:00 to be corrected.
4. **Should a bearing that's one degree ahead erase a turn?** Make Home Place's 9 July `72`, so that
   its arm parks at 0°. A breakdown of `1 at 6` on the 10th takes away all five days of water, and
   today falls from 82% to 61%. It marks those shifts and says "Stopped Mon 5 Jul 00:20.", but
   doesn't ask.
5. **Should letters start editing a name, as digits do?** After `p` and `a`, type "Home six" over a
   name in the setup, without pressing Enter first. The `s` and the `x` act as keys, and clear the 28
   accepted shifts. It says so, and offers `u`.

A smaller thing: on a field with sandy wedges, the setup's "Soil holds" replaces them all without
asking. Its hint does say that it sets every wedge.

### What else was tried
All of it was on the built program, in a terminal, and none of it went wrong.
- 150 drawn farms, some across New Year or a leap day, with 606 readings and 594 breakdowns typed by
  key, of which 99 were rightly refused. Each was then planned, accepted and reopened. A separate
  model matched the stop times, the wedges, the table's percentages and marks, and both totals. It
  also matched four weeks of sheets for each: starts, stops, bearings and warnings. No proposal
  overdrew the well, or left more thirsty days than no plan.
- Midnight passing by the real clock, with a proposal open and a reading half typed, and nine
  settings of the time zone. A change to or from summer time wasn't tried.
- SIGTERM, SIGHUP, SIGINT and SIGKILL while typing, each followed by reopening. Ctrl-C, a closed
  terminal, and a sheet that can't be saved.
- Names of 300 letters, in Japanese and Arabic, and with quotes or an emoji, saved and reopened.
  A farm with no fields.
- A farm.json with a misspelled key, a repeated date, three decimals or its whole text twice, which
  were refused, and one with a byte order mark, which opened.
- Ten fields with 36 readings and a breakdown on every day for two years. Proposing, accepting and
  saving its 34 MB took under 2 seconds, and it opened again.
