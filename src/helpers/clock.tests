// Times in March 2027, in UTC. A scene starts just after 9 a.m. on March 1, and a rig at 9 exactly.
import time

pub fn march(day: Int, clock: Str) -> Moment {
  time.parse("2027-03-{day.zero_pad(2)}T{clock}:00Z") else panic("not a time")
}
