# Reviews

## 8 January 2027, of acb216e

One small bug was seen. No panic was, and no water that didn't add up.

### Bug: thirst that's weeks away is said to be "now"
- **Input:** Open the example farm with `--today 2027-07-11`. In the setup, make the first day
  2027-08-01 and Home Place's first soil 50%. Go back to the table.
- **Right answer:** "It's thirsty from Sun 1 Aug 00:00". That's its first thirsty hour, three weeks
  from today, and the table knows nothing of today's soil.
- **What it did:** It says "It's thirsty from now", and the top line says "First to dry: Home Place
  350-360°, now". The other two fields have their right dates in August.

### For the owner to decide
Each of these was seen, and the notes allow it, but it could hurt. The worst is first.

1. **Should a breakdown be able to last more than a turn?** Take one field of 120 acres, 800 gal/min
   and 5 in of soil, 80% full with its arm at 0° on 1 July. Type a use of 0.35, and 180°/day through
   10 July. The arm stands at 90° from noon on the 7th, so type `90 at 24` on the 10th. It says
   "Stopped Fri 9 Jul 12:00.", and shows 11 and 12 July at 59% and 52%. They're really thirsty, at
   45% and 38%. Only deleting the lost turn's shifts mends that.
2. **Should planning afresh idle a running arm until midnight?** Accept the example's plan on
   11 July, and press `x` at 00:30 on the 15th. Quail Run and Section 9 stop at 01:00, and the new
   proposal leaves the well idle for 23 hours. With nothing else changed, 2 thirsty days become 4.
   Just after 10:00 they become 3. This is NOTES.md's first question. `--today` hides it, so it was
   tried by the clock, with the farm's dates moved.
3. **Should a proposal give a thirsty field no water at all?** Only thirsty days are weighed against
   taking turns, not how dry they are. Take a well of 1000, a use of 0.20 from a first day of 7 July,
   and two fields of 120 acres and 800 gal/min:

   | Field | Usual speed | First soil | First arm | Soil holds |
   |-|-|-|-|-|
   | A | 36 | 69% | 217° | 8 in, but 2.5 at 140-180° |
   | B | 20 | 97% | 79° | 5 in, but 2.5 at 90-130° |

   On 11 July, `p` runs B for 18 days and A never. Both end the 14 days with an empty wedge, and B
   loses 3 in. By my model, taking turns has the same 23 thirsty days with under half the thirst,
   and ends with the driest wedges at 53% and 24%.
4. **Should `x` say that a saved sheet is out of date?** After `p`, `a`, `c` and `x`, the sheet's file
   still tells the crew to start the cleared shifts, until `c` is pressed again.
5. **Should a save notice that the files were replaced?** A farm.json that's restored while the farm
   is open is overwritten at the next change. If the whole folder is replaced by a copy, a second
   window can open it too, and rain typed there is lost when the first saves. Neither warns.
6. **Should names that differ only in spacing count as one?** Beside "Quail Run", the same name is
   accepted with two spaces, a no-break space or an added zero-width space. The crew couldn't tell
   them apart.

Smaller things: the clock is read every 10 seconds, so `x` at 10:00:03 ended a shift at 10:00 and not
11:00. A field that begins the first day at 49% under 2 in of rain isn't shown as thirsty.

### What else was tried
All of it was on the built program, in a terminal.
- 300 drawn farms with rain, sandy wedges and parked days, but no readings or breakdowns, each through
  `p`, `a`, `x` and `u`. The percentages matched a separate model, every field that got shifts was
  helped, `x` left just the typed shifts, and `u` brought back the saved farm.
- `x` twice and with a proposal open, odd numbers, hours and names, a paste, and keys typed at once.
- Screens from 1 by 1 to 300 by 170, the extreme numbers, and 27 years of days. Forty fields at
  1, 360 and 999°/day each propose in under half a second.
- An empty and a cut farm.json, one that links out of its folder, and a second copy through a link,
  which were all refused. With its folder removed, it said so, and saved once that was back.
