// A plain model of settling up the ration, which shares no code with rules/watering.stet.
import ../../rules/design { Method }

// It counts in nanoliters since the season began. `drip` is what a drip gives in a minute. `had` is
// all that a planter has been given, has turned down or has let lapse. `real` is what a drip will
// have given by the time that the water which it really got runs out.
pub data Model { drip: Int = 312_500, had: Int = 0, real: Int = 0 }

// Returns what's due in the next minute.
pub fn Model.settle(edit self, method: Method, minute: Int) -> Int {
  (pace, by_timetable) = match method {
    :can => (24, minute / 4320 * 4320 + min(minute % 4320 + 1, 180) * 24)
    :pot => (12, minute / 1440 * 1440 + min(minute % 1440 + 1, 120) * 12)
    :drip | :hand => (1, minute + 1)
  }

  amount = (by_timetable * @drip - @had).clamp(0, pace * @drip)
  @had += amount
  if method == :hand { 0 } else { amount }
}

pub fn Model.receive(edit self, given: Int, minute: Int) {
  @real = max(@real + given, (minute + 1) * @drip)
}

pub fn Model.change(edit self, from: Method, to: Method) {
  if from == to { return }
  @had = @real.ceil_div(@drip) * @drip
  @real = @had
}
