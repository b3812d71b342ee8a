# Reviews

## 2027-01-08, at dadff88
One bug was found. It's in `growth`, and none was found in units.

### What was tried
All of it went through a caller that isn't committed.

- 1,500 made-up records of 11 kinds (Pareto, bell-shaped, seasonal, capped, idle, rounded, negative and others), with varied sizes, gaps, growths, horizons, confidences and units. Nothing panicked, and levels and their ends rose with rarity. Each capacity matched README.md's formula, worked out separately, and kept to its chance. The ends of its interval agreed with a chance's interval. In units, it was whole, under a unit away, and had the same warnings and refusals.
- Whole-number readings from known tails, with only the growth changed. That found the bug.
- The same readings twice, which changed no answer, stray times and values, printed capacities typed back, and gaps that README.md and NOTES.md name.
- Ten years by the minute, with a 100-year capacity in units. That took 10 seconds with a gap of an hour, and 20 with none, counting the time to write and read the input.

Below, u is a new draw each time it's used: `state = 48271 * state % 2147483647`, then `state / 2147483647`, with the state starting at the seed. A record has 3,653 daily readings, a gap of 3 days and default options, unless it says otherwise.

### Bug: a small growth on rounded readings makes levels hundreds of times too high
**Input.** Each reading is round(10 − ln u), with seed 134. They begin 16, 11, 11, 11, 10, 11, and all lie from 10 to 19. Give `growth: 0.001`.

**The right answer** is a 10-year level near 18 and a 50-year level near 20, or else a refusal. The true levels before rounding are 18.2 and 19.8, and this growth moves no reading by more than 1%. The package itself gives 18.427 and 19.441 at this growth with the thresholds 11.5, 12.5, 13.5 and 14.5.

**What it did:**

| `growth` | 10-year level | 50-year level (95% interval) | `capacity_for(0.1, 10)` |
|-|-:|-|-:|
| 0 | 18.482 | 19.695 (18.560 to 22.228) | 20.125 |
| 0.0001 | 9814.9 | 22406390 (10732 to 12262654878806) | 487876264 |
| **0.001** | **188.86** | **11438 (105.76 to 59570788)** | **60805** |
| 0.002 | 43.015 | 367.45 (20.560 to 433537) | 991.73 |
| 0.005 | 19.656 | 22.164 (19.335 to 47.660) | 23.891 |

At 0.001 it also gives an 88% chance of passing 40 within ten years. The answers warn that the shape wasn't seen to stay steady, and that "the level may be too low". Nothing says that it may be too high, and the whole interval is far above the truth.

It's common. Of seeds 101 to 140 at a growth of 0.001, 25 give a 50-year level over twice the highest reading, and 14 over ten times. With no growth, none does. It's 25 and 10 if the load really grew at that rate before it was rounded. Smaller readings show it at larger growths: for round(−ln u), which is 0 to 9 with seed 134, a growth of 0.005 gives a 50-year level of 1028.6.

### For the owner to decide
These follow README.md and NOTES.md, so they aren't counted as bugs, but each could hurt a user. The first five can make a capacity too low.

1. **With growth, a meter that tops out gets no warning.** Take min(70, (60 − 5 ln u) × 1.03^((day − 3652) / 365.25)), with seed 11, in which 104 readings are exactly 70. With `growth: 0.03`, the 10-year level is 91.013 (88.234 to 97.705) with no warning, and the true one is 101.0. Without the option, it warns that the peaks stop abruptly. Should that warning go by the peaks as read too, as `coarse_readings` does?
2. **One wrong date changes every answer, with no warning.** For 60 − 5 ln u, with seed 11, from 2017 on, one more reading of 60 dated 1970 takes the 50-year level from 102.96 to 97.865, and removes its warning of being far beyond the record. With `growth: 0.03`, one dated 2099 takes it from 134.83 to 1026.4, and `record_length` doesn't mend that. Should a record that's mostly one hole get a warning?
3. **Seasons matter even at a slow growth.** Take a load of 100 − 2 ln u in the last 60 days of each year, and about 50 otherwise, with a gap of zero and the one threshold 100. A 5-year capacity for 10% typically has a true chance of 18% at a growth of 3%, and 43% at 20%. README.md warns of this only for fast growth.
4. **Two equal strays hide `coarse_readings`.** For round(10 − ln u), with seed 133, set days 100 and 900 to 15.1. The 10-year level is 16.860 (16.477 to 17.635) and loses its warning. The true one is 18.2.
5. **A printed capacity needn't be a whole number of its units.** For 100 × (60 − 5 ln u), with seed 11, a 10-year capacity for 5% in units of 0.25 is 10621.25, but prints as 10621, whose chance is 5.0015%. In units of 2.5, it's 10622.5 and prints as 10623. The ticket asks for today's printing, but this number goes into an order. Should it be printed in full?
6. **A capacity goes up to a unit, where the ticket asks for the nearest.** For 60 − 5 ln u, with seed 11, a 10-year capacity for 10% is 104.57, and 200 in units of 100. The nearest, 100, has a chance of 44%, so going up is the safe choice. It's the first open question in NOTES.md.
7. **One reading under the idle value hides the idle ones.** Take 120 readings 30 days apart, with a gap of zero. The first is 0, every third from the second is 5 − 20 ln u (seed 101, with its first draw skipped), and the rest are 5. The 50-year level is 296.14 (129.84 to 1056.3), with only the warning of being far beyond the record. The true one is 111.
