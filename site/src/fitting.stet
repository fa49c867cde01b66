// Where the fair test splits the year, and what follows from that.
import ./rules/calendar { Month }
import ./rules/fair_test { cutoff_after }

// This is the last tuning month.
pub var month = Month.june
pub live cutoff = cutoff_after(@month)

pub fn pick(wanted: Month) { @month = wanted }
