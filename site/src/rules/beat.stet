// The player's beat, which the forest learns from three evenly spaced calls.
import ./player_call { PlayerCall }

// A call is on the beat if it begins within this long of when it's expected, either way.
pub const leeway = 500

pub type Interval = Int where 3000 <= it <= 12_000

// `call_length` is how long the player's last finished call went on, by the forest's clock. No
// call is expected before daybreak, so working out the kept time's start can't overflow.
pub data Beat { interval: Interval, expected_at: Int, call_length: Int } where expected_at >= 0

pub fn Beat.is_due(self, now: Int) -> Bool { (now - @expected_at).abs() <= leeway }

// The kept time, which the animals leave free for the player, begins here.
pub fn Beat.kept_from(self) -> Int { @expected_at - leeway }

pub fn Beat.overlaps_kept_time(self, start: Int, end: Int) -> Bool {
  @kept_from() < end and start < @expected_at + @call_length + leeway
}

// How the player lost their beat. They're `overdue` until they call again, and that call is `late`
// if it begins before another whole interval has gone by. A call that outlasts one beat and sets
// another is `late` too.
pub type Miss = early | overdue(until: Int) | late

pub type Rhythm { pub readonly beat: Beat? = none, pub readonly miss: Miss? = none }
  // A player who has a beat is never overdue, which the caption would report as having lost it.
  claim if @beat is not none { @miss is not some(:overdue(_)) }

pub fn Rhythm.new() -> Rhythm { Rhythm {} }

pub fn Rhythm.start_call(edit self, now: Int) {
  if @beat is some(beat) {
    is_on_beat = beat.is_due(now)
    @beat = if is_on_beat { Beat { ..beat, expected_at: now + beat.interval } } else { none }
    @miss = if is_on_beat { none } else { :early }
  } else {
    @miss = if @miss is some(:overdue(until)) and now < until { :late } else { none }
  }
}

// `calls` has all of the player's calls, and the last of them has just ended.
pub fn Rhythm.end_call(edit self, now: Int, calls: [PlayerCall]) {
  [.., first, second, third] = calls else return
  interval =
    @beat?.interval else steady_interval(first.start, second.start, third.start) else return

  // If the old beat lapsed while this call was held, the player now has a new one. So they were
  // late, but they're no longer overdue.
  if @miss is some(:overdue(_)) { @miss = :late }
  @beat = Beat { interval, expected_at: third.start + interval, call_length: now - third.start }

  // The call may have been held until the next one was overdue.
  @lapse_if_late(now)
}

pub fn Rhythm.lapse_if_late(edit self, now: Int) {
  beat = @beat else return
  if now <= beat.expected_at + leeway { return }
  @miss = :overdue(beat.expected_at + beat.interval)
  @beat = none
}

fn steady_interval(first: Int, second: Int, third: Int) -> Interval? {
  (earlier, later) = (try Interval.of(second - first), try Interval.of(third - second))
  if (later - earlier).abs() <= leeway { later } else { none }
}
