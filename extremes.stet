// Estimates once-in-many-years highs from a limited record of readings.

pub module

import ./src/episodes
import ./src/tail

pub type Reading = episodes.Reading
pub type Episode = episodes.Episode
pub type Tail = tail.Tail
