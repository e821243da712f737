# Collateral Substitution Runner

`substitute` proposes a cheaper set of collateral for a margin account. Once an analyst approves it, it sends the posts and recalls to the custodian, in an order that keeps coverage after haircuts at 102% of the requirement or more.

## Try it

Build it with `stet build`, which writes tmp/main. Then:

    tmp/main propose sample/positions.csv sample/inventory.csv \
      --requirement 10000000 --account F-1 --out tmp/plan.json

This prints the moves, the coverage, the yearly saving and an approval code. The code is a hash of the plan file, so passing it to `run` approves that plan and no other. To run the plan against a pretend custodian, which throttles one move and lets another time out:

    python3 sample/custodian.py 8471 sample/positions.csv &
    CUSTODIAN_URL=http://127.0.0.1:8471 CUSTODIAN_TOKEN=pretend \
      tmp/main run tmp/plan.json --approve 5ee1eca25a9f75f0 --requests 5 --per 1s

`--requests` and `--per` are the custodian's published limit. `--timeout` (10s) limits the wait for each answer. `--settle-time` (60s) is how late a request that timed out can still reach the custodian: **check that with yours**, since a move that's still unknown after that long is sent again, under a new reference.

**To resume a run that stopped, give the same command again.** It looks up the move that was under way, reads the account and goes on from there. That move's reference is kept in journal.json, in `$XDG_STATE_HOME/substitute` or `~/.local/state/substitute`.

| Exit code | Meaning |
|-|-|
| 0 | Done |
| 1 | Refused: the code is wrong, the account is already under 102% or doesn't match the plan, or the custodian refused a move |
| 2 | A bad option, setting or file |
| 3 | Unfinished, so run it again |

## The sheets

Positions has the columns `asset` and `quantity`. The inventory has a row for each asset that's posted or could be:

| Column | Meaning |
|-|-|
| `asset` | Its name at the custodian |
| `price` | Of one unit, such as a bond or a dollar: up to 1,000,000, with up to 8 places |
| `haircut_percent` | 0 to 100, with up to 2 places |
| `funding_bps` | The yearly cost, on market value: 0 to 10,000, with up to 2 places |
| `available` | Whole units that are idle, on top of those posted |
| `eligible` | `yes` or `no` |

So that the arithmetic stays exact, there can be up to a million assets, and a trillion units of each.

## The custodian's API

Each request carries CUSTODIAN_TOKEN as a bearer token. Any answer may have a `Retry-After`.

| Request | Answer |
|-|-|
| `GET /accounts/ID` | `{"positions": [{"asset": "USD", "quantity": 91}], "pending": []}`, where `pending` has the references of moves that are accepted but not settled |
| `POST /accounts/ID/moves` with `{"reference": "…", "kind": "post", "asset": "USD", "quantity": 5}`, or the kind `recall` | `{"status": "confirmed"}`, `"pending"`, or `"rejected"` with a `"reason"`. 400, 401, 403, 404, 422 and 429 mean that the move wasn't made. After anything else, it's looked up |
| `GET /accounts/ID/moves/REFERENCE` | The same statuses, or 404 if it has no such move |

## What's proved

- Coverage is each position's value after its haircut, rounded down to a hundredth of a cent.
- Every move that's sent is one of the plan's, and applied to the account as it was last read, leaves the plan's assets covering at least 102%.
- Within a run, no reference is sent twice, and after a move with no final answer, nothing is sent until that reference has been looked up.
- A move is sent only after the journal has reported saving its reference.
- A run succeeds only if the custodian showed the proposed quantity of each of the plan's assets.

## What's checked at run time

Each plan is checked when it's proposed, and again when it's run: it costs no more to fund than what's posted, covers 102%, and has only eligible assets, in quantities that the sheets say exist. It's proved that no plan gets past this check while breaking one of those rules.

## What's only tested

- Every account that's covered gets a proposal. The choice is greedy, so it may not be the very cheapest. On small cases it's within one unit's cost of the best.
- Reading the sheets, writing the HTTP requests, reading the custodian's answers and printing the saving.
- Nothing is sent without the right approval code.
- Requests stay under the limit and obey each wait, even across restarts.
- A lookup waits out the settle time, and references differ from one run to the next.
- After timeouts, late requests, kills, power cuts, a failing disk or two runs at once, coverage holds and a second run finishes with each move made once.
