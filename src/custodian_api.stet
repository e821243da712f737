// The custodian's HTTP API, which README.md describes.
import json { Json }
import rate_limit
import web
import ./assets { Quantity }
import ./custodian { Custodian, ReadFailure, Reference, Status, View }
import ./moves { Held, Move }
import ./pacing { Limit, Pace }

// The client can't retry by itself, since each request needs its own turn and reference.
pub data CustodianApi { client: web.Client, account: Text, limit: Limit } where client.retry is none

data Position is Json { asset: Text, quantity: Quantity }
data AccountBody is Json { positions: List<Position>, pending: List<Text> }
data MoveBody is Json { reference: Text, kind: Text, asset: Text, quantity: Quantity }

type StatusName = confirmed | pending | rejected
data StatusBody is Json { status: StatusName, reason: Text? }

// Why a response can't be used.
data BadAnswer { why: Text }

const max_read_failures = 5

// A move has to wait one gap after its read. This is how much later than that it may leave, which
// allows for choosing it and saving the journal.
const max_delay = 5s

// Room for the largest account. Cutting a body short keeps an error's Retry-After header.
const read_request = web.Request { max_body: 256 << 20, truncate_body: true }

// The latest request got this status.
spec fn got_status(status: Int) -> Bool {
  last web.Client.send returned :response(response) and response.status == status
}

// The latest request got this status, whether or not the rest of its answer came.
spec fn began_with(status: Int) -> Bool {
  last web.Client.send returned answer and answer.status() is some(got) and got == status
}

// The latest request got a 2xx whose body gives the move this status.
spec fn got_answer(status: StatusName) -> Bool {
  last web.Client.send returned :response(response)
    and 200 <= response.status <= 299
    and any body: StatusBody {
      json.means(json.unmarked(response.body), body) and body.status == status
    }
}

// The view has the positions and the pending moves that the body lists, and no others.
spec fn is_view_of(view: View, body: AccountBody) -> Bool {
  view.pending == body.pending
    and every position in body.positions { view.held.get(position.asset) == position.quantity }
    and every asset, _ in view.held {
      any position in body.positions { position.asset == asset }
    }
}

pub CustodianApi is Custodian {
  fn view(self) -> Custodian.view {
    claim if result is :seen(view) { last pacing.now() returned now and view.read_at == now }
    claim if result is :seen(view) {
      last web.Client.send returned :response(response) and any body: AccountBody {
        json.means(json.unmarked(response.body), body) and is_view_of(view, body)
      }
    }

    // Being turned away is never taken for a failure that may pass.
    claim if result is :failed(:other(_)) {
      not (began_with(401) or began_with(403) or began_with(404))
    }

    claim if result is :failed(:turned_away(status)) {
      status is 401 | 403 | 404 and began_with(status)
    }

    (response, read_at) = @read("/accounts/{@account}", [401, 403, 404]) catch e {
      return :failed(e)
    }

    :seen(parse_view(response, read_at) catch e { return :failed(:other(e.why)) })
  }

  fn send(self, reference: Reference, move: Move, read_at: MonotonicTime) -> Custodian.send {
    claim web.Client.send.calls.size <= 1
    claim if result is :stale { web.Client.send never called }
    claim if result is :throttled { got_status(429) }
    claim if result is :refused(_) {
      got_status(400) or got_status(401) or got_status(403) or got_status(404) or got_status(422)
    }

    claim if result is :answered(:confirmed) { got_answer(:confirmed) }
    claim if result is :answered(:rejected(_)) { got_answer(:rejected) }

    // The request asks for this move and no other.
    claim before web.Client.send(_, _, request) {
      request.body is :json(body) and any sent: MoveBody {
        json.spells(body, sent)
          and sent.reference == "{reference}"
          and sent.kind == move.kind.name
          and sent.asset == move.asset
          and sent.quantity == move.quantity
      }
    }

    // Once all the waiting is over, the read is at most one gap and 5 seconds old.
    claim before web.Client.send(_, _, _) {
      after rate_limit.wait_for_turn returned _ {
        last pacing.now() returned now and now <= read_at + @limit.gap() + 5s
      }
    }

    body = json.encode(MoveBody {
      reference: "{reference}",
      kind: move.kind.name,
      asset: move.asset,
      quantity: move.quantity,
    })

    // These options keep the status and a Retry-After, even if the rest of the answer breaks off.
    request = web.Request {
      method: "POST",
      body: :json(body),
      status_only: true,
      truncate_body: true,
    }

    deadline = read_at + @limit.gap() + max_delay
    exchange = pacing.send(@client, @limit, "/accounts/{@account}/moves", request, deadline)
      else return :stale
    :response(response) = exchange.result else return :in_doubt(exchange.result.describe())
    match response.status {
      429 => :throttled
      400 | 401 | 403 | 404 | 422 => :refused(describe_refusal(response))
      else => :answered(parse_status(response) catch e { return :in_doubt(e.why) })
    }
  }

  fn look_up(self, reference: Reference) -> Custodian.look_up {
    claim if result is :unknown { got_status(404) }
    claim if result is :failed(:other(_)) { not (began_with(401) or began_with(403)) }
    claim if result is :failed(:turned_away(status)) { status is 401 | 403 and began_with(status) }
    claim if result is :answered(:confirmed) { got_answer(:confirmed) }
    claim if result is :answered(:rejected(_)) { got_answer(:rejected) }

    (response, _) = @read("/accounts/{@account}/moves/{reference}", [401, 403]) catch e {
      return :failed(e)
    }

    if response.status == 404 { return :unknown }
    :answered(parse_status(response) catch e { return :failed(:other(e.why)) })
  }
}

// A read is safe to repeat, so this tries again after a failure that may pass. Being asked to wait
// doesn't count as one. Returns the response, and when it came. A status in `denials` turns it
// away, even if the rest of that answer is lost.
fn CustodianApi.read(self, path: Url, denials: [Int]) -> (web.Response, MonotonicTime) {
  var failures = 0
  loop {
    exchange = pacing.send(@client, @limit, path, read_request) else panic("a read has no deadline")
    if exchange.result.status() is some(status) and denials.has(status) {
      fail ReadFailure.turned_away(status)
    }

    if exchange.result is :response(response) {
      if asks_to_wait(response) { continue }
      if response.status < 500 and response.status != 408 { return (response, exchange.ended_at) }
    }

    failures += 1
    if failures == max_read_failures { fail ReadFailure.other(exchange.result.describe()) }
    Pace.pause(1s * failures)
  }
}

fn asks_to_wait(response: web.Response) -> Bool {
  response.status == 429 or (response.status == 503 and pacing.stated_wait(response) is not none)
}

fn parse_body<T: Json + Owned>(response: web.Response) -> T {
  if not response.ok() { fail BadAnswer { why: "status {response.status}" } }
  json.decode<T>(response.body) catch e { fail BadAnswer { why: "its answer is malformed: {e}" } }
}

fn parse_view(response: web.Response, read_at: MonotonicTime) -> View {
  claim if succeeds {
    result.read_at == read_at and any body: AccountBody {
      json.means(json.unmarked(response.body), body) and is_view_of(result, body)
    }
  }

  body = parse_body<AccountBody>(response)
  var held = Held()
  for at, position in body.positions {
    invariant every done in body.positions[..at] { held.get(done.asset) == done.quantity }
    invariant every asset, _ in held {
      any done in body.positions[..at] { done.asset == asset }
    }

    if held.has(position.asset) { fail BadAnswer { why: "it lists {position.asset} twice" } }
    held[position.asset] = position.quantity
  }

  View { held, pending: body.pending, read_at }
}

fn parse_status(response: web.Response) -> Status {
  body = parse_body<StatusBody>(response)
  match body.status {
    :confirmed => :confirmed
    :pending => :pending
    :rejected => :rejected(body.reason else "it gave no reason")
  }
}

data RefusalBody is Json { reason: Text }

fn describe_refusal(response: web.Response) -> Text {
  body = json.decode<RefusalBody>(response.body) catch _ { return "status {response.status}" }
  "status {response.status}: {body.reason}"
}
