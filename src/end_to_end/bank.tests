// A fake custodian, which holds every move that it gets against the rules.
import json
import sim
import server/scenarios { FakeResponse, PeerRequest, Peers }

// What a unit of each sample asset covers, in billionths of a dollar, worked out by hand.
const sample_coverage: Map<Text, Int> = Map.of_pairs([
  ("USD", 1_000_000_000),
  ("CORP-2031", 903_900_000_000),
  ("UST-2029", 975_253_125_000),
  ("UST-2036", 922_800_000_000),
])

// Carries out every move that it gets, with no check for repeats, and tests the rules each time.
// If `retry_after` is set, it throttles the next request. In a simulation, a read may come with a
// wait, and a move may be pending for 90 s, or be rejected at once or when it's looked up.
// `unit_coverage`, `floor`, `aim` and `limits` are in billionths of a dollar. It takes
// `move_delay_ms` to say that it has made a move. Once it has `stale_view`, its reads show only
// that.
pub shared type Bank {
  pub unit_coverage: Map<Text, Int> = sample_coverage,
  pub floor: Int = 10_200_000_000_000_000,
  pub aim: Int = 0,
  pub groups: Map<Text, Text> = Map(),
  pub limits: Map<Text, Int> = Map(),
  pub held: Map<Text, Int> = Map.of_pairs([("USD", 6_000_000), ("CORP-2031", 4700)]),
  pub references: Set<Text> = Set(),
  pub rejected: Set<Text> = Set(),
  pub moved: List<Text> = [],
  pub pending: List<PeerRequest> = [],
  pub arrivals: List<Moment> = [],
  pub reads: Int = 0,
  pub retry_after: Int? = none,
  pub denial: Denial? = none,
  pub move_delay_ms: Int = 0,
  pub stale_view: Map<Text, Int>? = none,
}

// Every request but the first `served` gets this status.
pub data Denial { served: Int, status: Int }

fn Bank.make_move(edit self, request: PeerRequest) {
  reference = request.text_at("reference")
  asset = request.text_at("asset")
  expect not @references.has(reference) and not @moved.has(asset)
  @references.add(reference)
  @moved.push(asset)

  quantity = request.int_at("quantity")
  @held.get_or_insert(asset, 0) += if request.text_at("kind") == "post" {
    quantity
  } else {
    -quantity
  }

  expect @held[asset] >= 0
  expect @coverage() >= @floor and (request.text_at("kind") == "post" or @coverage() >= @aim)
}

fn Bank.coverage(self) -> Int {
  var coverage = 0, room = copy @limits
  for asset, units in @held {
    var counted = units * @unit_coverage[asset]
    if @groups.get(asset) is some(group) {
      counted = min(counted, room[group])
      room[group] -= counted
    }

    coverage += counted
  }

  coverage
}

// Reverses the last move by hand. Its reference is still confirmed.
pub fn Bank.undo_last(edit self, posted: Int) {
  asset = @moved.pop() else panic("there was a move")
  @held[asset] = posted
}

pub Bank is Peers {
  fn respond(edit self, request: PeerRequest) -> FakeResponse {
    @arrivals.push(request.at)
    if @retry_after.take() is some(seconds) {
      return FakeResponse { status: 429, headers: [("retry-after", "{seconds}")] }
    }

    if @denial is some(denial) and @arrivals.size > denial.served {
      return FakeResponse { status: denial.status }
    }

    expect request.header("authorization") == "Bearer placeholder-token"
    for due in @pending.filter(move => move.at + 90s <= request.at) { @make_move(due) }
    @pending.retain(move => move.at + 90s > request.at)
    waiting = @pending.map(move => move.text_at("reference"))

    pending = FakeResponse { status: 202, body: `{"status":"pending"}` }
    confirmed = FakeResponse { body: `{"status":"confirmed"}` }
    rejected = FakeResponse { body: `{"status":"rejected"}` }
    match request.route {
      ["GET", "accounts", "F-1"] => {
        @reads += 1
        rows = (@stale_view else @held).map(
          (asset, units) => json.object().put("asset", asset).put("quantity", units).finish()
        )
        FakeResponse {
          headers: if sim.should_fail("asks for a wait") { [("retry-after", "30")] } else { [] },
          body: json.object().raw_list("positions", rows).put("pending", waiting).finish(),
        }
      }
      ["POST", "accounts", "F-1", "moves"] => {
        is_rejected_later = sim.should_fail("rejects it later")
        if is_rejected_later or sim.should_fail("rejects it") {
          @rejected.add(request.text_at("reference"))
          return if is_rejected_later { pending } else { rejected }
        }

        if sim.should_fail("slow to settle") {
          @pending.push(request)
          return pending
        }

        @make_move(request)
        FakeResponse { ..confirmed, delay_ms: @move_delay_ms }
      }
      ["GET", "accounts", "F-1", "moves", reference] if @references.has(reference) => confirmed
      ["GET", "accounts", "F-1", "moves", reference] if waiting.has(reference) => pending
      ["GET", "accounts", "F-1", "moves", reference] if @rejected.has(reference) => rejected
      else => FakeResponse { status: 404 }
    }
  }
}
