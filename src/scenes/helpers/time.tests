// A scene counts its times back from its start, so 40m is 40 minutes before it began, and -1m is a
// minute after.
import server/scenarios { checkpoint, wait }

const scene_start = Moment.from_seconds(1_803_891_600)  // 09:00 on 2027-03-01

pub fn to_field(ago: Duration) -> u32 { u32((scene_start - ago).seconds()) }

pub fn from_field(field: u32) -> Duration { scene_start - Moment.from_seconds(field) }

pub const zero = from_field(0)  // A packet's field has this time when it has none to give.

pub fn wait_until(ago: Duration) { wait(scene_start - ago - Moment.from_ms(checkpoint().at)) }
