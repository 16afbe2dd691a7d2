// How often the best script crashes, which is measured once nothing more can be removed from it.
import json { Json }

// How many runs a developer wants it measured by.
pub type RateRuns = Int where 0 <= it <= 100

pub data Rate is Json { runs: Size, crashes: Size }
