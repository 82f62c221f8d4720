// The office's calendar, which is in the server's time zone.
import server/backend { ServerZone }
import ./journey { Day }

pub fn day(zone: ServerZone, at: Moment) -> Day { zone.to_local(at).date.day_number() }
