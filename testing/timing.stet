// Checks that the steps of a job take time about in proportion to its size.

pub data TooSlow { job: Text, step: Text, small: Duration, large: Duration }

// The large job is this many times the small one. So a quadratic step takes as many times longer
// for each item, where a linear one only loses what it does to the cache.
const growth = 64
const max_slowdown = 8

// A step that's quicker than this is too short to judge.
const noise = 250ms
const time_limit = 30s

// Other work on the machine can only add to a time, so one good try is enough.
const tries = 3

pub type Laps { since: MonotonicTime, times: Map<Text, Duration> }

// Ends a step, and starts the next.
pub fn Laps.end(edit self, step: Str) {
  now = Clock.monotonic()
  (@times[step], @since) = (now - @since, now)
}

pub fn expect_linear<E>(job: Str, size: Size, work: fn(Size, edit Laps) fails E) fails E | TooSlow {
  small = time(size / growth, work)
  var best = Map<Text, Duration>()
  for attempt in 1..=tries {
    var complaint: TooSlow? = none
    for step, latest in time(size, work) {
      best[step] = min(best.get(step) else latest, latest)
      (base, large) =
        (small.get(step) else panic("both have each step"), best.get(step) else latest)
      if large > min(base * growth * max_slowdown + noise, time_limit) {
        complaint = TooSlow { job, step, small: base, large }
      }
    }

    problem = complaint else return
    if attempt == tries or problem.large > time_limit { fail problem }
  }
}

fn time<E>(size: Size, work: fn(Size, edit Laps) fails E) -> Map<Text, Duration> fails E {
  var laps = Laps { since: Clock.monotonic(), times: Map() }
  work(size, edit laps)
  laps.times
}
