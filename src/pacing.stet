// Keeps requests under the custodian's limit, and obeys the waits that it asks for. Requests are
// evenly spaced, with no bursts, so that a run needn't know how many the one before it made.
import rate_limit { Limiter, WindowLimit }
import time
import web
import ./journal { Journal }

pub type RequestCount = Int where 1 <= it <= 1_000_000_000
pub type Period = Duration where 0s < it <= 24h

// The custodian's published limit.
pub data Limit { requests: RequestCount, per: Period }

pub locked port Pace = Limiter

// Returns the time to leave between two requests, rounded up to a millisecond.
pub fn Limit.gap(self) -> Duration {
  claim result.micros() * @requests >= @per.micros() > (result.micros() - 1000) * @requests

  Duration.from_ms(@per.micros().ceil_div(@requests * 1000))
}

// Returns a limiter that starts where an earlier run may have left off: just after a request, and
// perhaps in the middle of a wait.
pub fn new_limiter(limit: Limit) -> Limiter {
  var limiter = Limiter.new(WindowLimit { n: 1, per: limit.gap() })
  limiter.pause(limit.gap())
  if Journal.quiet_until() is some(time) and time > Clock.now() {
    Log.line("waiting until {time}, as the custodian asked an earlier run to")
    limiter.pause(time - Clock.now())
  }

  limiter
}

// Claims name this and not the clock, which the HTTP client and the limiter read too. The runner
// has a `now` of its own, and says why.
pub fn now() -> MonotonicTime {
  claim last Clock.monotonic() returned time and result == time

  Clock.monotonic()
}

// `ended_at` is when the answer came, however long it then took to save a wait.
pub data Exchange { result: web.SendResult, ended_at: MonotonicTime }

// Makes one request, when its turn comes. If that's after the deadline, it sends nothing and
// returns none.
pub fn send(
  api: web.Client,
  limit: Limit,
  path: Url,
  request: web.Request,
  deadline: MonotonicTime? = none,
) -> Exchange? {
  claim web.Client.send.calls.size <= 1
  claim before web.Client.send(_, _, _) { rate_limit.wait_for_turn returned _ }

  rate_limit.wait_for_turn(Pace) catch _ {
    return Exchange { result: :canceled(none), ended_at: now() }
  }

  if deadline is some(latest) and now() > latest { return none }
  send_now(api, limit, path, request)
}

fn send_now(api: web.Client, limit: Limit, path: Url, request: web.Request) -> Exchange {
  // The time is taken once, and before the journal is saved.
  claim before Journal.set_quiet_until(_) { now returned _ }
  claim now.calls.size == 1

  // Without `once`, the client repeats a read at once if a kept connection is dropped.
  result = api.send(path, web.Request { ..request, effect: :once })
  ended_at = now()

  // The custodian counts a request when it arrives, which may have been only just now.
  Pace.pause(limit.gap())
  if asked_wait(result, limit) is some(wait) { obey(wait) }
  Exchange { result, ended_at }
}

// A 429 that doesn't say how long to wait gets one whole period of the limit.
fn asked_wait(result: web.SendResult, limit: Limit) -> Duration? {
  if result is :response(response) and stated_wait(response) is some(stated) { return stated }
  if result.status() == 429 { limit.per } else { none }
}

// Returns the longest usable wait in any `Retry-After`, since a gateway may add one of its own.
pub fn stated_wait(response: web.Response) -> Duration? {
  clock = earliest_clock(response)
  response.headers.all("retry-after").flat_map(header => waits_in(header, clock)).max()
}

// Commas come between a header's waits, but also after a date's weekday. This stops at any figures
// that it can't read, since they may begin a date whose year would pass for a number of seconds.
fn waits_in(header: Str, clock: Moment) -> List<Duration> {
  parts = header.split(',').list()
  var waits = List<Duration>()
  for at, part in parts {
    if not part.bytes.any(byte => byte.is_digit()) { continue }
    with_weekday = parts[..at + 1].last_items(2).join(",")
    waits.push(parse_wait(part, clock) else parse_wait(with_weekday, clock) else break)
  }

  waits
}

// The HTTP library reads a wait only from a response.
fn parse_wait(text: Str, clock: Moment) -> Duration? {
  headers = web.Headers.of([("retry-after", text.trim())])
  web.Response { status: 429, headers }.retry_after(clock, limit: forever)
}

// A wait may be given as a date. Counting to it from whichever clock is behind, ours or the
// custodian's, never cuts it short.
fn earliest_clock(response: web.Response) -> Moment {
  ours = Clock.now()
  date = response.header("date") else return ours
  min(ours, time.parse_http(date, ours) else ours)
}

fn obey(wait: Duration) {
  Pace.pause(wait)
  Log.line("waiting {wait}, as the custodian asked")
  if Journal.set_quiet_until(Clock.now() + wait) is not :saved {
    Log.line("can't save the journal, so don't start another run before that wait is over")
  }
}
