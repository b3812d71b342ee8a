# Notes

## Rules that must always hold
Readings, thresholds and levels are all at today's load, which is that of the latest reading. So is a capacity, once it's divided by a month's factor.

- **Episodes.** Each reading above the threshold belongs to exactly one episode, which counts once, by its peak, however long it lasts. Only a quiet gap separates two episodes, so high readings that are exactly one gap apart share one.
- **Thresholds that are never chosen.** A threshold gets the first of these verdicts that applies. It's then never chosen, and doesn't count against a lower one.
  1. It leaves too few episodes. That's under 30, unless the caller gives another number, down to 3.
  2. Its episodes run together, filling more than half of the record. Exactly half is allowed.
  3. It has no fit. That's when over a tenth of its peaks, and at least three, are the record's lowest reading, or more than nine in ten are equal, either as restated or as read. It's also when over a tenth, and at least three, would be more than 10,000 scales above it. That takes a shape of about 5, or readings that pass the threshold only by float error, as 12 × 0.1 passes 1.2.
- **The chosen threshold** is the lowest of the others at which the shape has stopped changing, and the evidence shows it. If the shape never steadies, it's the lowest that no higher one contradicts, and every answer carries a warning.
- **A refusal for too few episodes** is true of every finite threshold, or of all the caller's, and gives the most episodes that any of those leaves.
- **Answers keep their order.** A rarer level is never lower than a commoner one, however it's asked for. A smaller chance never gets a lower capacity, with the same unit or with none. Beyond rounding, a higher capacity is never said to be passed more often or with a higher chance, and a shorter horizon never gets a higher chance.
- **Nothing under the threshold gets a figure.** That goes for a period shorter than the time between episodes, however its level is asked for, and for a capacity that's under the threshold in any month of the horizon.
- **A limit that a refusal prints** is never itself refused, when it's asked about as printed with all else the same.
- **An interval holds its estimate.** Where the peaks' tail is Pareto, a 95% interval holds the true level about 92 times in 100.
- **A capacity that's given for a chance** is never said to have a higher chance, over the same horizon and growth, with or without a unit.
- **A capacity in units** is a whole number of them, and reads back as its value when it's printed, both but for float error. It's less than one unit from the capacity without a unit. It always goes up, but stays as it is if the next whole number would overflow.
- **A growth of zero has no effect.** Restating then changes no reading, and so no answer. With no future growth, a plan's E is its horizon over its capacity's return period, but for rounding.
- **Warnings.** A level, a chance or a capacity warns:
  - that it's far beyond the record, when its period is more than four record lengths, or for a plan, when its horizon is or its capacity's return period is in every month
  - of a very heavy tail, exactly when the chosen shape is 0.5 or more
  - that the peaks stop abruptly, exactly when that shape is -0.5 or less, or over a tenth of the chosen peaks as read, and at least three, equal the highest of them but for float error

## Other rules
**Readings and episodes**
- A reading that equals the threshold isn't above it.
- Readings may share a time, and high ones that do are in one episode. A gap of zero makes each time its own episode.
- A reading that's NaN or infinite, or that overflows when it's restated, is refused, and never skipped. A factor that's too large for a float doesn't count as an overflow if the restated reading fits.

**Proposed thresholds**
- They lie halfway between neighboring local peaks, and leave from half of those down to `min_episodes`. A short record starts at four times `min_episodes`, or at all of them.
- If one bunch of local peaks lies within another, the wider counts. The gap under the lowest local peak reaches down to the record's lowest reading, but a threshold there borrows half of the gap above the bunch.
- If none of them leaves enough episodes, and another leaves more than they do, one more is tried. It's in the widest gap between readings that leaves enough, or else the most, and as near as it can be to half a step under its episodes' lowest peak.

**Equal peaks**
- Peaks that differ only by float error count as equal, for proposing thresholds, for having no fit and for the warnings. That's by at most a millionth both of their size and of the step to the next value down, or up for the lowest. If there's no other value, their differences are taken as real.
- Zero has no size to judge float error by. So for idle readings, a peak also equals the lowest reading if both are zero but for float error. That's within a millionth of a peak that's at least a million times the size of the next one down. The two highest values of the peaks don't serve for that, since they may be outliers. The same goes, upside down, for negative readings that top out at zero.
- Peaks as read are compared with the lowest reading as read, for idle readings, and with the fitted tail's own scale, for `coarse_readings`. They may lie under the threshold, so the step that says whether nearly all are equal is the restated median's height above it.

**Refusals**
- Of several invalid inputs, `analyze` names the first in this order: the gap, `min_episodes`, `record_length`, `thresholds`, `growth`, the readings.
- A question about a plan goes by this order: the horizon, `future_growth`, the confidence, the unit, the chance or capacity. An invalid number is refused before a capacity that's too low or a chance that's too high.
- If nothing can be chosen and any threshold's verdict is that its episodes run together, the refusal gives that reason, whatever the other verdicts are.

**Answers at their limits**
- For a period near the shortest, or a chance near the highest, an interval may reach below the threshold. That end extends the tail downward, and is rough.
- A level or a capacity that's too large for a float is infinite, and so are both ends of an interval that the peaks can't bound. A lower end that's too large for a float is the largest float.
- A chance's interval is 0 to 0 if no plausible tail reaches the capacity, and 0 to 1 if the peaks can't bound it. An infinite capacity has a chance of 0, and one that overflows when it's divided by a month's factor isn't passed in that month.
- A capacity or an end that's a whole number of units but for the rounding of floats isn't moved by a unit, so 0.9 stays 0.9 in units of 0.3.

**Text**
- An answer's text gives the capacity that was asked about in full. It gives the chance that was asked for as a percentage to ten places, or in full if those would misstate it. The refusal of a chance gives the highest as a share, in its text too.
- A number whose size is under 1e-15, or 1e16 or more, is printed in full, with or without a unit. A limit whose last digit is moved keeps its decimal places, so 99.999 goes up to 100.000.
- Two printed numbers that differ only in trailing zeros, as 100.000 and 100.00 do, don't count as reading differently.
