// The timed totals that a user supplies, and which of them no queue could have produced.

// How many items had entered and left the queue by a certain time, counted from when it was empty.
// The totals are plain Ints, so that a bad one from outside is refused and doesn't cause a panic.
pub data Reading { at: Moment, arrivals: Int, departures: Int }

pub type Refusal =
  | negative_total
  | negative_backlog
  | time_went_back
  | arrivals_went_back
  | departures_went_back

pub Refusal is Shown {
  fn text(self) -> Text {
    match self {
      :negative_total => "a total is negative"
      :negative_backlog => "more items have left than have arrived"
      :time_went_back => "the reading is older than the last one"
      :arrivals_went_back => "the total of arrivals has fallen"
      :departures_went_back => "the total of departures has fallen"
    }
  }
}

pub fn check(reading: Reading) fails Refusal {
  if reading.arrivals < 0 or reading.departures < 0 { fail :negative_total }
  if reading.departures > reading.arrivals { fail :negative_backlog }
}

// Two readings may have the same time, since a clock can be coarser than the queue is fast.
pub fn check_order(earlier: Reading, later: Reading) fails Refusal {
  if later.at < earlier.at { fail :time_went_back }
  if later.arrivals < earlier.arrivals { fail :arrivals_went_back }
  if later.departures < earlier.departures { fail :departures_went_back }
}

pub fn backlog_at(reading: Reading) -> Int {
  proved require is_possible(reading)

  reading.arrivals - reading.departures
}

pub spec fn is_possible(reading: Reading) -> Bool { 0 <= reading.departures <= reading.arrivals }

pub spec fn in_order(earlier: Reading, later: Reading) -> Bool {
  earlier.at <= later.at
    and earlier.arrivals <= later.arrivals
    and earlier.departures <= later.departures
}
