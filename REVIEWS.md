# Reviews

## 2027-01-08, at dadff88
One bug was found. It's in `growth`, and none was found in units.

### What was tried
All of it went through a caller that isn't committed.

- 1,500 made-up records of 11 kinds (Pareto, bell-shaped, seasonal, capped, idle, rounded, negative and others), with varied sizes, gaps, growths, horizons, confidences and units. Nothing panicked, and levels and their ends rose with rarity. Each capacity matched README.md's formula, worked out separately, and kept to its chance. The ends of its interval agreed with a chance's interval. In units, it was whole, under a unit away, and had the same warnings and refusals.
- Whole-number readings from known tails, with only the growth changed. That found the bug.
- The same readings twice, which changed no answer, stray times and values, printed capacities typed back, and gaps that README.md and NOTES.md name.
- Ten years by the minute, with a 100-year capacity in units. That took 10 seconds with a gap of an hour, and 20 with none, counting the time to write and read the input.

Below, u is a new draw each time it's used: `state = 48271 * state % 2147483647`, then `state / 2147483647`, with the state starting at the seed. A record has 3,653 daily readings, a gap of 3 days and default options, unless it says otherwise.

### Bug: a small growth on rounded readings makes levels hundreds of times too high
**Input.** Each reading is round(10 − ln u), with seed 134. They begin 16, 11, 11, 11, 10, 11, and all lie from 10 to 19. Give `growth: 0.001`.

**The right answer** is a 10-year level near 18 and a 50-year level near 20, or else a refusal. The true levels before rounding are 18.2 and 19.8, and this growth moves no reading by more than 1%. The package itself gives 18.427 and 19.441 at this growth with the thresholds 11.5, 12.5, 13.5 and 14.5.

**What it did:**

| `growth` | 10-year level | 50-year level (95% interval) | `capacity_for(0.1, 10)` |
|-|-:|-|-:|
| 0 | 18.482 | 19.695 (18.560 to 22.228) | 20.125 |
| 0.0001 | 9814.9 | 22406390 (10732 to 12262654878806) | 487876264 |
| **0.001** | **188.86** | **11438 (105.76 to 59570788)** | **60805** |
| 0.002 | 43.015 | 367.45 (20.560 to 433537) | 991.73 |
| 0.005 | 19.656 | 22.164 (19.335 to 47.660) | 23.891 |

At 0.001 it also gives an 88% chance of passing 40 within ten years. The answers warn that the shape wasn't seen to stay steady, and that "the level may be too low". Nothing says that it may be too high, and the whole interval is far above the truth.

It's common. Of seeds 101 to 140 at a growth of 0.001, 25 give a 50-year level over twice the highest reading, and 14 over ten times. With no growth, none does. It's 25 and 10 if the load really grew at that rate before it was rounded. Smaller readings show it at larger growths: for round(−ln u), which is 0 to 9 with seed 134, a growth of 0.005 gives a 50-year level of 1028.6.

### For the owner to decide
These follow README.md and NOTES.md, so they aren't counted as bugs, but each could hurt a user. The first five can make a capacity too low.

1. **With growth, a meter that tops out gets no warning.** Take min(70, (60 − 5 ln u) × 1.03^((day − 3652) / 365.25)), with seed 11, in which 104 readings are exactly 70. With `growth: 0.03`, the 10-year level is 91.013 (88.234 to 97.705) with no warning, and the true one is 101.0. Without the option, it warns that the peaks stop abruptly. Should that warning go by the peaks as read too, as `coarse_readings` does?
2. **One wrong date changes every answer, with no warning.** For 60 − 5 ln u, with seed 11, from 2017 on, one more reading of 60 dated 1970 takes the 50-year level from 102.96 to 97.865, and removes its warning of being far beyond the record. With `growth: 0.03`, one dated 2099 takes it from 134.83 to 1026.4, and `record_length` doesn't mend that. Should a record that's mostly one hole get a warning?
3. **Seasons matter even at a slow growth.** Take a load of 100 − 2 ln u in the last 60 days of each year, and about 50 otherwise, with a gap of zero and the one threshold 100. A 5-year capacity for 10% typically has a true chance of 18% at a growth of 3%, and 43% at 20%. README.md warns of this only for fast growth.
4. **Two equal strays hide `coarse_readings`.** For round(10 − ln u), with seed 133, set days 100 and 900 to 15.1. The 10-year level is 16.860 (16.477 to 17.635) and loses its warning. The true one is 18.2.
5. **A printed capacity needn't be a whole number of its units.** For 100 × (60 − 5 ln u), with seed 11, a 10-year capacity for 5% in units of 0.25 is 10621.25, but prints as 10621, whose chance is 5.0015%. In units of 2.5, it's 10622.5 and prints as 10623. The ticket asks for today's printing, but this number goes into an order. Should it be printed in full?
6. **A capacity goes up to a unit, where the ticket asks for the nearest.** For 60 − 5 ln u, with seed 11, a 10-year capacity for 10% is 104.57, and 200 in units of 100. The nearest, 100, has a chance of 44%, so going up is the safe choice. It's the first open question in NOTES.md.
7. **One reading under the idle value hides the idle ones.** Take 120 readings 30 days apart, with a gap of zero. The first is 0, every third from the second is 5 − 20 ln u (seed 101, with its first draw skipped), and the rest are 5. The 50-year level is 296.14 (129.84 to 1056.3), with only the warning of being far beyond the record. The true one is 111.

## 2027-01-08, second review, at d5b90e0
Three bugs were found, all with default options and no growth. The one above is still open. Records and u are as above, and days count from 0.

### What was tried
The last review covered growth, plans and units, so this one looked at the choice of threshold and at intervals. All of it went through a caller that isn't committed, and nothing panicked.

- 200 records of each of 28 kinds, against their true levels. They had rare surges, long busy spells, a changed meter, scheduled jobs, monthly or yearly readings, dropouts, long gaps or a low `min_episodes`.
- 289 samples of 4 to 300 peaks, with shapes from −0.9 to 1, against a separate random search of the textbook likelihood. It found no likelier fit, and no plausible tail outside a level's or a chance's interval.
- 40 records shuffled, moved before 1970, and scaled by 1e±12 or shifted by up to 1e9. The 50-year level and its interval followed, to within 0.001 in the first units.
- Confidences, periods, chances and capacities at their limits. The slowest took 0.6 seconds.

### Bug 1: a load with two surges a year gets levels many times too high, with no warning
**Input.** The reading is 60 − 20 ln u if day % 183 is 90, and otherwise 50 − ln u, with seed 274. They begin 55.090, 51.208, 50.261. There are 20 surges, and the highest is 127.23.

**The right answer** is near the truth below, or else a refusal or a warning, since only 20 episodes come from the tail that matters. That tail is exactly Pareto, and its T-year level is 60 + 20 ln(365.25 T / 183).

**What it did.** None of these has a warning:

| Question | Truth | Answer (95% interval) |
|-|-:|-|
| `level(10)` | 119.9 | 479.85 (149.28 to 4197.8) |
| `level(30)` | 141.8 | 2235.2 (362.08 to 41116) |
| `capacity_for(0.1, 1)` | 119 | 448.02 (144.06 to 3770.6) |
| `chance_of_passing(300, 10)` | 0.012% | 76.449% (33.768% to 97.982%) |

Of seeds 101 to 300, 64 give a 30-year level with no warning. Of those, 57 are over three times the truth, and only 4 have an interval that holds it. Of all 200, 130 hold it, where rule 8 in NOTES.md says about 92 in 100. The threshold does follow README.md's rule, but nothing there tells a user that such a load is unsuitable.

### Bug 2: moving one rounded reading by 0.01 makes a level 9,000 times too high
**Input.** Each reading is round(10 − ln u), with seed 120. They begin 16, 12, 12, 10, 12, 10, and all lie from 10 to 20. Change day 100 from 15 to 14.99.

**The right answer** is all but the same as before the change, when the 50-year level is 20.067 (18.840 to 22.813). The truth is 19.8. With the thresholds 11.5, 12.5, 13.5 and 14.5, the changed record gives 20.067 too.

**What it did.** The 50-year level is 181547 (1306.5 to 478664306), the 10-year level is 900.24, and `capacity_for(0.1, 10)` is 1512247. They warn that the shape wasn't seen to stay steady, and that "the level may be too low".

Of seeds 101 to 140, with day 100 set to 14.99, 33 give a 50-year level over ten times the highest reading. With 14.9, 33 give over twice. It looks like the last review's bug, but needs no growth, so check any cure on these too. Each count is of seeds 101 to 300 whose 50-year level is over ten times the truth:

- A finer meter, which rounds the last 365 readings to two places: 27. Seed 252 gives 81735.
- Counts turned into daily rates, by a clock that's up to a minute out, as round(10 − ln u) × 86400 / (86400 + round(120 (u − 0.5))): 163. Seed 220 gives 29421.
- Loads of round(10 − ln u) / 10, read as the differences of their running totals, each rounded to a 32-bit float: 9. Seed 136 gives 222784169, from readings of at most 1.8.

### Bug 3: a record of 40 clear episodes is refused for having under 30
**Input.** With seed 140, do this 40 times: draw h = 50 − 20 ln u, then give 21 daily readings of h + u and 70 of 0. They begin 166.13, 165.42, 166.05. The gap is one day.

**The right answer** is an analysis, since every threshold from 0 to 50 leaves 40 episodes, which fill under a quarter of the record. With the one threshold 50, the package gives a 50-year level of 175.64 (145.65 to 379.38), and the truth is 157.

**What it did.** It refused, with "no threshold leaves as many episodes as min_episodes: the most was 27". That's true only of the thresholds that it tried, and tells the user that the record is too short. With a gap of two days it says 29. At one day, 26 of seeds 101 to 140 are refused.

### For the owner to decide
These follow README.md and NOTES.md, but each could hurt a user.

1. **A scheduled job makes intervals too low.** Take 60 − 5 ln u, raised to at least 90 on every 30th day from day 0. Seed 221 gives a 50-year level of 101.88 (100.98 to 103.68), and the truth is 109.1. The whole interval is too low for 145 of seeds 101 to 300. Each has some warning, but seed 221's only adds that the shape wasn't seen to stay steady. Should many peaks at one value get a warning of their own?
2. **One error code is taken as a load.** For 60 − 5 ln u, with seed 11, set day 100 to 65535. The 50-year level goes from 102.96 to 660.23, with that same warning, and nothing points to the reading.
3. **A `record_length` that's far too short is accepted.** For that record without the error code, giving 3,653 hours in place of days puts the 1-year level at 102.21 with no warning, where the truth is 89.5.
4. **In a record of just `min_episodes` readings, a dropout counts as an episode.** Take 30 yearly readings of 60 − 5 ln u, with seed 138, and set the sixth to 0. The threshold is −30.03, and the 10-year level rises from 76.843 to 92.071 (85.714 to 100.80), where the truth is 71.5. It warns that the peaks look capped.
