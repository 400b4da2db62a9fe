// A batch's dates are its day of sale, and the days of its steps and of the uses that it's on
// either side of. They pick its declarations, and can't be far apart.
import error
import sql { Row }
import time { Date }
import server/db { Tx }
import ./access { Baker }
import ./api
import ./hazards { Days }

pub fn days_of(parts: [Days]) -> Days {
  require not parts.is_empty()

  // They cover every part, and go no further.
  claim every each in parts {
    result.first_day <= each.first_day and each.last_day <= result.last_day
  }

  claim any each in parts { each.first_day == result.first_day }
  claim any each in parts { each.last_day == result.last_day }

  var days = parts[0]
  for each in parts { days = days.widened_to(each) }
  days
}

// Postgres has the same limit, in batch_dates_stay_close and the two rules that a use fits.
const max_days_apart = 180

// Takes a batch's day of sale, and the days of all of its steps and uses.
pub fn check_close(field: Str, day: Date, days: Days) {
  (earliest, latest) = (min(day, days.first_day), max(day, days.last_day))
  if time.days_between(earliest, latest) > max_days_apart {
    span: error.Sentence = "from {api.spelled(earliest)} to {api.spelled(latest)}"
    fail api.invalid(field, "the batch's dates run {span}, which is over {max_days_apart} days")
  }
}

pub data SavedBatch is Row { id: Int, day: Date, days: Days, retracted_by: Int? }

pub fn SavedBatch.days_with(self, more: [Days]) -> Days { days_of([@days] + more) }

pub fn save(edit tx: Tx, baker: Baker, saved: SavedBatch, days: Days) {
  // Bakers who use one custard at the same time needn't take turns at its row.
  if days == saved.days { return }
  tx.must_change("""
    update {access.editable_batches(baker)}
    set first_day = {days.first_day}, last_day = {days.last_day} where id = {saved.id}
    """)
}
