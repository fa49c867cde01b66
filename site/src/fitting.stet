// Where the fair test splits the year, and what follows from that.
import ./dataset
import ./rules/calendar { Month }
import ./rules/fair_test { cutoff_after, tuning_months }
import ./rules/fit { fitted_blends }
import ./workbench

// This is the last tuning month.
pub var month = Month.june
pub live cutoff = cutoff_after(@month)

// Fitting is slow, so it follows the switches alone, and a slider doesn't set it off.
live switches = workbench.blend.removes_bias

// Each month's fitted blend, in the order of `tuning_months`.
pub live blends = fitted_blends(dataset.contest, @switches, tuning_months.map(cutoff_after))
pub live blend = @blends[Int(@month)]

pub fn pick(wanted: Month) { @month = wanted }
