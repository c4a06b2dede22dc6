# Notes

## Open questions
SPEC.md is a short brief. These are the guesses that its owner should look at first.

- **Is speed in degrees a day?** It is here, so 72 is a turn in five days. Many pivot panels take a
  percentage instead, which the crew would have to convert.
- **May a start fall at night?** It may here, on any whole hour, so that the well isn't left idle.
- **May she type more than the well supplies?** She may, since it can be a record of what happened.
  The table and the crew's sheet flag it, and the soil is still credited with each pivot's full flow.
- **Does all the pumped water reach the soil?** It does here. Nothing is taken off for wind or
  evaporation.

## Rules that must always hold
1. A wedge gets irrigation only while the arm passes over it.
2. No wedge holds more than its soil can. The rest counts as lost, and no water goes uncounted.
3. Proposed starts never run more pivots than the well can supply.
4. Each arm resumes exactly where it stopped.
5. A day on which any wedge goes thirsty is never shown as fine.
6. What I typed stays as I typed it: no proposal changes it, and no crash loses what was saved.
7. The crew's sheet says what my table says.
