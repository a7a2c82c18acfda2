// The server's local days, and the times that callers give for their work.
import error
import settings
import time { Date }
import zone { Zone }

pub fn day_of(moment: Moment) -> Date { settings.Given<Zone>.get().to_local(moment).date }

pub fn today() -> Date { day_of(Clock.now()) }

// Work with no time was done when its request was received. A later time is refused, since that
// work would seem to follow a danger that has yet to be found.
pub fn time_of_work(field: Str, given: Moment?, received: Moment) -> Moment {
  claim if succeeds { result <= received }

  moment = given else received
  error.check_field(field, if moment <= received { moment } else { none }, "can't be in the future")
}
