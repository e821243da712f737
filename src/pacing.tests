import time
import ./samples { FakeJournal }

with Journal = FakeJournal {}, Http = web.FakeHttp {}

const limit = Limit { requests: 3, per: 30s }

// Makes some requests as one run would, and returns the second at which each was sent.
fn send_times(count: Int) -> List<Int> {
  api = web.Client { site: web.site("https://custodian.example") }
  started = Clock.monotonic()
  var times = List<Int>()
  with Pace = new_limiter(limit) {
    for _ in 0..count {
      _ = send(api, limit, "/", web.Request {})
      times.push((Clock.monotonic() - started).seconds())
    }
  }

  times
}

fn asking_for(status: u16, wait: Str) -> web.SendResult {
  web.reply(status, headers: [("retry-after", wait)])
}

test "requests are spaced out, even the first of a run" { expect send_times(4) == [10, 21, 32, 43] }

test "a wait is obeyed whatever the status, and however long it is" {
  Http.replies = [asking_for(each(202, 429, 503), "200000")]
  expect send_times(2) == [10, 200_010]
}

test "a wait until a date is obeyed, though the custodian's clock is behind ours" {
  custodian_now = Clock.now() - 5m
  Http.replies = [
    web.reply(429, headers: [
      ("date", time.format_http(custodian_now)),
      ("retry-after", time.format_http(custodian_now + 120s)),
    ]),
  ]
  expect send_times(2) == [10, 130]
}

test "a 429 with no usable wait pauses for a whole period" {
  Http.replies = [each(web.reply(429), asking_for(429, "soon"), :truncated(429, :bad_headers))]
  expect send_times(2) == [10, 40]
}

test "no part of a date that can't be read is taken for a number of seconds" {
  Http.replies = [asking_for(429, each("January 7, 2027", "Thu, 07 Jan 2027 25:00:00 GMT"))]
  expect send_times(2) == [10, 40]
}

test "a header with one wait is read as the HTTP library reads it" (text: Text) {
  date = Clock.now() + 90s
  value = each(
    text.replace(",", ""),
    "1.5",
    "99999999999999999999",
    time.format_http(date),
    "Sunday, 06-Nov-44 08:49:37 GMT",
    "Wed Nov 16 08:49:37 2044",
  )

  response = web.Response { status: 429, headers: web.Headers.of([("retry-after", value)]) }
  expect stated_wait(response) == response.retry_after(Clock.now(), limit: forever)
}

test "a wait outlasts the run that was asked for it" {
  Http.replies = [asking_for(429, "500")]
  expect send_times(1) == [10] and send_times(1) == [500]
}

test "the longest of an answer's waits is the one that outlasts the run" {
  Http.replies = [web.reply(429, headers: [("retry-after", "1"), ("retry-after", "500")])]
  expect send_times(1) == [10] and send_times(1) == [500]
}

test "a wait is obeyed even if it can't be saved" {
  Http.replies = [asking_for(429, "500")]
  Journal.set_quiet_until.answer_next(:failed("disk full"))
  expect send_times(2) == [10, 510]
}
