// These tests run a plan against a scripted custodian, over simulated sockets.
import client
import fake_net
import test_peers { Step, with_peers }
import time
import ./plans { Plan }
import ./runner
import ./samples { FakeJournal, approve, dollar_line }
import ./journal { Journal }

with fake_net, Http = client.new_pool(quiet: true), Journal = FakeJournal {}

const limit = Limit { requests: 2, per: 1s }

data Heard { at_ms: Int, line: Text, body: Text }
data Conversation { heard: List<Heard>, ending: Text? }

fn Conversation.lines(self) -> List<Text> { @heard.map(heard => heard.line) }
fn Conversation.ms_before(self, at: Size) -> Int { @heard[at].at_ms - @heard[at - 1].at_ms }

fn one_swap() -> Plan {
  Plan(100, [dollar_line("CASH", 50, posted: 102), dollar_line("BOND", 10, 0, 102, 102)])
}

fn converse(replies: [List<Step>]) -> Conversation { converse_about(one_swap(), replies) }

// Runs a plan against a custodian that gives these replies in order.
fn converse_about(plan: Plan, replies: [List<Step>]) -> Conversation {
  conversation = converse_with(plan, (at, line) => {
    replies.get(at) else panic("the script has no reply for {line}")
  })

  expect conversation.heard.size == replies.size
  conversation
}

// `reply_to` gets each request's index and first line. In what the custodian heard, the random part
// of each reference is "ref".
fn converse_with(
  plan: Plan,
  reply_to: concurrent nonblocking fn(Size, Str) -> List<Step>,
) -> Conversation {
  api = web.Client { site: web.site("http://custodian:80"), timeout: 10s }
  var heard = List<Heard>(), run_id = "no run yet"
  outcome = with_peers(
    1h,
    [test_peers.Server { port: 80 }],
    [],
    (event, received) => {
      message = test_peers.read_http_message(edit received) else return []
      if message.cut_text(`"reference":"`).1 is some(rest) { run_id = rest.cut('-').0 }
      text = message.replace(run_id, "ref")
      line = text.cut_text(" HTTP/1.1").0
      heard.push(Heard { at_ms: event.at_ms, line, body: text.cut_text("\r\n\r\n").1 else "" })
      reply_to(heard.size - 1, line)
    },
    () => {
      with Pace = pacing.new_limiter(limit),
          Custodian = CustodianApi { client: api, account: "F-1", limit } {
        _ = runner.run(approve(plan), 3s) catch stop { return "{stop}" }
      }

      "finished"
    },
  )

  conversation = Conversation { heard, ending: outcome.result }
  for at in 1..heard.size { expect conversation.ms_before(at) >= 500 }
  conversation
}

fn reply(status: Int, body: Str = "") -> List<Step> { test_peers.response_steps(20, status, body) }
fn status(name: Str) -> List<Step> { reply(200, "\{\"status\":\"{name}\"}") }
fn silence() -> List<Step> { [] }

fn wait(status: Int, seconds: Int) -> List<Step> {
  head = "HTTP/1.1 {status} Wait\r\nretry-after: {seconds}\r\ncontent-length: 0\r\n\r\n"
  [test_peers.send(20, head)]
}

fn reply_then_wait(body: Str, seconds: Int) -> List<Step> {
  head = "HTTP/1.1 200 OK\r\nretry-after: {seconds}\r\ncontent-length: {body.size}\r\n\r\n"
  [test_peers.send(20, head + body)]
}

fn account_body(held: [(Str, Quantity)]) -> Text {
  positions = held.map(((asset, quantity)) => Position { asset, quantity })
  json.encode(AccountBody { positions, pending: [] })
}

fn holding(cash: Quantity, bond: Quantity) -> List<Step> {
  reply(200, account_body([("CASH", cash), ("BOND", bond)]))
}

// The replies from the moment that the post is confirmed.
fn after_post() -> List<List<Step>> { [holding(102, 102), status("confirmed"), holding(0, 102)] }

const get_account = "GET /accounts/F-1"
const post_move = "POST /accounts/F-1/moves"
const look_up_first = "GET /accounts/F-1/moves/ref-1"

test "each move follows a read of the account" {
  talk = converse([holding(102, 0), status("confirmed")] + after_post())
  expect talk.ending == "finished"
  expect talk.lines() == [get_account, post_move, get_account, post_move, get_account]
  expect talk.heard[1].body == `{"reference":"ref-1","kind":"post","asset":"BOND","quantity":102}`
  expect talk.heard[3].body == `{"reference":"ref-2","kind":"recall","asset":"CASH","quantity":102}`
}

test "a move with no clear answer is looked up, and not sent again" {
  unclear = each(
    silence(),
    [Step { action: :reset }],
    reply(500),
    reply(409),
    reply(500, `{"status":"rejected"}`),
    reply(200, "<html>"),
    status("pending"),
  )
  talk = converse([holding(102, 0), unclear, reply(404), status("confirmed")] + after_post())
  expect talk.ending == "finished"
  expect talk.lines()[1..5] == [post_move, look_up_first, look_up_first, get_account]
}

test "a move that timed out and is still unknown after the settle time gets a new reference" {
  talk = converse(
    [holding(102, 0), silence(), reply(404), reply(404), reply(404)]
      + [holding(102, 0), status("confirmed")]
      + after_post()
  )
  expect talk.ending == "finished" and talk.ms_before(2) >= 10_000
  expect talk.heard[6].body == `{"reference":"ref-2","kind":"post","asset":"BOND","quantity":102}`
}

test "a wait is obeyed after a read, a move and a lookup" {
  talk = converse(
    [wait(429, 7), holding(102, 0), wait(429, 90), holding(102, 0)]
      + [wait(503, 30), wait(429, 5), status("confirmed")]
      + after_post()
  )
  expect talk.ending == "finished"
  expect talk.ms_before(1) >= 7000 and talk.ms_before(3) >= 90_000
  expect talk.ms_before(5) >= 30_000 and talk.ms_before(6) >= 5000
  expect talk.heard[4].body.contains("ref-2") and talk.heard[5].line.ends_with("ref-2")
}

// An answer with a `Retry-After` for each of these values. Its `Date` is an hour behind our clock,
// and the value "date" stands for 6 seconds after that.
fn asking_for(status: Int, values: [Str]) -> List<Step> {
  sent = Clock.now() - 1h
  var head = "HTTP/1.1 {status} Wait\r\ndate: {time.format_http(sent)}\r\ncontent-length: 0\r\n"
  for value in values {
    head.add("retry-after: {value.replace("date", time.format_http(sent + 6s))}\r\n")
  }

  [test_peers.send(20, "{head}\r\n")]
}

test "the longest of an answer's waits is obeyed, after a read, a move and a lookup" {
  (headers, seconds) = each(
    ("1|6", 6),
    ("6|1", 6),
    ("1, 6", 6),
    ("6, 6", 6),
    ("soon|6", 6),
    ("1|date", 6),
    ("soon", 1),
  )

  throttled = asking_for(429, headers.split('|').list())
  talk = converse(
    [throttled, holding(102, 0), throttled, holding(102, 0)]
      + [reply(500), throttled, status("confirmed")]
      + after_post()
  )
  expect talk.ending == "finished"
  for at in [1, 3, 6] { expect talk.ms_before(at) / 1000 == seconds }
}

test "a 503 that asks for a wait in any of its headers isn't a failed read" {
  unavailable = asking_for(503, each("soon|6", "1, 6").split('|').list())
  expect converse(List.filled(5, unavailable) + [holding(0, 102)]).ending == "finished"
}

test "a read that the custodian hangs up on waits for its turn to be made again" {
  kept_open = reply_then_wait(`{"status":"confirmed"}`, 0)
  hang_up = [Step { action: each(:close, :reset) }]
  expect converse([holding(102, 0), kept_open, hang_up] + after_post()).ending == "finished"
}

fn broken_off(text: Str) -> List<Step> { [test_peers.send(20, text), Step { action: :close }] }

test "a wait is obeyed though the move's answer that it came with breaks off" {
  cut = broken_off("HTTP/1.1 202 OK\r\nretry-after: 30\r\ncontent-length: 50\r\n\r\n\{")
  talk = converse([holding(102, 0), cut, status("confirmed")] + after_post())
  expect talk.ending == "finished" and talk.lines()[2] == look_up_first
  expect talk.ms_before(2) >= 30_000
}

test "a 429 whose headers break off pauses for a whole period" {
  cut = broken_off("HTTP/1.1 429 Wait\r\nretry-af")
  talk = converse([holding(102, 0), cut, holding(102, 0), status("confirmed")] + after_post())
  expect talk.ending == "finished" and talk.ms_before(2) >= 1000
}

// Posts 600 T and 420 U, and then recalls 1,020 USD.
fn two_for_one() -> Plan {
  Plan(1000, [
    dollar_line("USD", 50, posted: 1020),
    dollar_line("T", 10, available: 600, proposed: 600),
    dollar_line("U", 20, available: 420, proposed: 420),
  ])
}

fn holding_bonds(t: Quantity, u: Quantity) -> Text {
  account_body([("USD", 1020), ("T", t), ("U", u)])
}

fn two_posts() -> List<List<Step>> {
  [reply(200, holding_bonds(0, 0)), status("confirmed")]
    + [reply(200, holding_bonds(600, 0)), status("confirmed")]
}

test "a throttled recall isn't sent again if its replacement left during the wait" {
  talk = converse_about(
    two_for_one(),
    two_posts()
      + [reply(200, holding_bonds(600, 420)), wait(429, each(0, 1, 600))]
      + [reply(200, holding_bonds(500, 420))],
  )
  expect talk.lines()[5..] == [post_move, get_account]
  expect talk.ending == "{runner.Stop.mismatch(:unexpected("T", 500))}"
}

test "a recall isn't sent on a read that came with a long wait" {
  talk = converse_about(
    two_for_one(),
    two_posts()
      + [reply_then_wait(holding_bonds(600, 420), each(6, 600))]
      + [reply(200, holding_bonds(500, 420))],
  )
  expect talk.lines()[4..] == [get_account, get_account]
  expect talk.ending == "{runner.Stop.mismatch(:unexpected("T", 500))}"
}

test "a read that came with a wait is used if that's short, and otherwise made again" {
  at_start = account_body([("CASH", 102)])
  rest = [status("confirmed")] + after_post()
  expect converse([reply_then_wait(at_start, 5)] + rest).ending == "finished"
  expect converse([reply_then_wait(at_start, 6), holding(102, 0)] + rest).ending == "finished"
}

test "a read is made again if the journal stalls after it, in saving a move or a wait" {
  Journal.stall = 1m
  first = each(holding(102, 0), reply_then_wait(account_body([("CASH", 102)]), 1))
  talk = converse([first, holding(102, 0), status("confirmed")] + after_post())
  expect talk.ending == "finished" and talk.lines()[..3] == [get_account, get_account, post_move]
}

test "a refused post ends the run, with the custodian's reason" {
  refusal = reply(each(200, 422), `{"status":"rejected","reason":"market closed"}`)
  ending = converse([holding(102, 0), refusal]).ending else panic("the run ended")
  expect ending.starts_with("refused") and ending.contains("market closed")
}

test "a read is tried five times, unless it's refused" {
  expect converse(List.filled(4, reply(502)) + [holding(0, 102)]).ending == "finished"
  expect converse(List.filled(5, reply(502))).ending?.contains("502") == true
  expect converse([reply(401)]).ending == "{runner.Stop.turned_away(401)}"
}

test "a read or a lookup that's turned away ends the run, however its answer is damaged" {
  earlier: List<List<Step>> = if each(false, true) { [holding(102, 0), silence()] } else { [] }
  status = if earlier.is_empty() { each(401, 403, 404) } else { each(401, 403) }
  rest = each(
    "content-length: 0\r\n\r\n",
    "content-length: 50\r\n\r\n\{",
    "padding: {"x".repeat(200_000)}\r\n\r\n",
    "content-le",
    "?\r\n\r\n",
  )

  var replies = earlier + [broken_off("HTTP/1.1 {status} No\r\n{rest}")]

  // The HTTP client gives no status for a read whose headers break off, so that's made again.
  if rest == "content-le" { replies.push(reply(status)) }
  expect converse(replies).ending == "{runner.Stop.turned_away(status)}"
}

test "nothing moves on an account that can't be understood" {
  cash = `{"asset":"CASH","quantity":102}`
  body = each("\{\"positions\":[{cash}]}", "\{\"positions\":[{cash},{cash}],\"pending\":[]}")
  expect converse([reply(200, body)]).ending?.contains("can't read the account") == true
}

// One way to treat a request. Its answer asks for each of `waits`. With `skew`, it has a `Date`, by
// a clock that's that many seconds ahead of ours, and may give a wait as a date.
data Answer { status: AnswerStatus, waits: Waits, skew: Skew?, delivery: Delivery }

// A wait with no `seconds` is unusable. One that `is_joined` shares the header of the one before.
data Wait { seconds: Seconds?, is_date: Bool, is_joined: Bool }
type Waits = List<Wait> where it.size <= 3
type Skew = Int where -120 <= it <= 120
type Seconds = Int where 0 <= it <= 100
type Answers = List<Answer> where it.size <= 10

table AnswerStatus | code: Int {
  ok               | 200
  missing          | 404
  throttled        | 429
  unavailable      | 503
}

type Delivery = keeps_open | closes | breaks_off | hangs_up | resets

fn wait_headers(waits: [Wait], skew: Skew?) -> Text {
  now = Clock.now() + 1s * (skew else 0)
  var headers = if skew is none { "" } else { "date: {time.format_http(now)}\r\n" }
  for at, wait in waits {
    value = match wait.seconds {
      some(seconds) if wait.is_date and skew is not none => time.format_http(now + 1s * seconds)
      some(seconds) => "{seconds}"
      none => "soon"
    }

    headers = if at > 0 and wait.is_joined {
      "{headers.trim_end()}, {value}\r\n"
    } else {
      "{headers}retry-after: {value}\r\n"
    }
  }

  headers
}

fn Answer.steps(self, line: Str) -> List<Step> {
  body = if line == get_account { account_body([("CASH", 102)]) } else { `{"status":"pending"}` }
  var head = "HTTP/1.1 {@status.code} Answer\r\ncontent-length: {body.size}\r\n"
  head.add(wait_headers(@waits, @skew))
  whole = test_peers.send(20, "{head}\r\n{body}")
  match @delivery {
    :keeps_open => [whole]
    :closes => [whole, Step { action: :close }]
    :breaks_off => broken_off("{head}\r\n{body[..5]}")
    :hangs_up => [Step { action: :close }]
    :resets => [Step { action: :reset }]
  }
}

// The least time that has to pass before the next request.
fn Answer.quiet_ms(self, line: Str) -> Int {
  if @delivery is :hangs_up | :resets { return 500 }

  // The HTTP client doesn't give the headers of such a read, as README.md says.
  if @delivery is :breaks_off and @status is :ok and line != post_move { return 500 }
  if @waits.filter_map(wait => wait.seconds).max() is some(seconds) {
    return max(seconds * 1000, 500)
  }

  if @status is :throttled { 1000 } else { 500 }
}

test "however the custodian answers, each request keeps to its limit and its waits" (
  answers: Answers,
) {
  talk = converse_with(one_swap(), (at, line) => {
    if answers.get(at) is some(answer) { answer.steps(line) } else { reply(401) }
  })

  expect talk.ending is not none
  for at, answer in answers.first_items(talk.heard.size - 1) {
    expect talk.ms_before(at + 1) >= answer.quiet_ms(talk.heard[at].line)
  }
}
