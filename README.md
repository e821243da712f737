# Collateral Substitution Runner

A fund posts bonds and cash against a margin requirement, and some of what it posts costs more to fund than assets that sit idle. `substitute` proposes a cheaper set of collateral and shows the saving. Once an analyst approves the plan, it sends the posts and recalls to the custodian, in an order that keeps coverage at 102% of the requirement or more. *Coverage* is the value of what's posted, after haircuts.

## Proposing a plan

You give it two CSV sheets. The positions, here sample/positions.csv, say what's posted:

    asset,quantity
    USD,6000000
    CORP-2031,4700

The inventory, here sample/inventory.csv, has the terms of each asset that's posted or could be:

    asset,price,haircut_percent,funding_bps,available,eligible,group
    USD,1,0,45,2000000,yes,
    CORP-2031,982.50,8,30,0,yes,CORP
    UST-2029,995.15625,2,12,5000,yes,GOV
    UST-2036,961.25,4,15,4000,yes,GOV
    HY-2030,870,25,2,9000,no,CORP

Build the program, and propose a plan for a requirement of ten million:

    stet build
    tmp/main propose sample/positions.csv sample/inventory.csv \
      --requirement 10000000 --account F-1 --out tmp/plan.json

It prints this report:

    Move    Asset       Quantity     Posted  Proposed
    recall  USD        5,999,909  6,000,000        91
    recall  CORP-2031      2,894      4,700     1,806
    post    UST-2029       5,000          0     5,000
    post    UST-2036       4,000          0     4,000

    Requirement        10,000,000.00
    Coverage now       10,248,330.00 (102.48%)
    Coverage after     10,200,000.0250 (102.00%)
    Yearly cost now    40,853.25
    Yearly cost after  17,062.0320
    Yearly saving      23,791.2180

    Approval code: 5ee1eca25a9f75f0

The approval code is a hash of the plan file, so it approves that plan and no other. `propose` never replaces an existing file. Without `--out` it saves nothing and prints no code, so you can compare these options, alone or together:

- **`--target 105`** builds a buffer. The target is a percentage from 102, the default, to 200, with up to 2 places, and the plan's *aim* is that share of the requirement. If no set is found that reaches it at today's cost or less, the aim is the coverage that the account has now, and the report has a row `Short of target`.
- **`--limits sample/limits.csv`** caps how much each group of assets counts for. You may hold more, but the rest counts for nothing. The report then shows each group's limit and its whole value.
- **`--min-move 3000000`** leaves out the moves that are worth less than that amount, before the haircut. An ineligible asset is still recalled, however small it is. With up to 1,000 assets, the program also tries every *swap*, which is one recall, one post or one of each from what's posted today.

## Running a plan

Pass the code to `run`, along with the custodian's published request limit. This example starts a pretend custodian, which throttles one move and lets another time out:

    python3 sample/custodian.py 8471 sample/positions.csv &
    CUSTODIAN_URL=http://127.0.0.1:8471 CUSTODIAN_TOKEN=pretend \
      tmp/main run tmp/plan.json --approve 5ee1eca25a9f75f0 --requests 5 --per 1s --settle-time 3s

It notes its waits and lookups on standard error, and prints each move under a reference whose first part is random:

    Confirmed aca7d66a81905949ab429bfa-2: post 5,000 UST-2029
    Confirmed aca7d66a81905949ab429bfa-3: recall 2,894 CORP-2031
    Confirmed aca7d66a81905949ab429bfa-4: post 4,000 UST-2036
    Confirmed aca7d66a81905949ab429bfa-5: recall 5,999,909 USD
    The account holds the proposed set. Coverage is 10,200,000.0250 (102.00%).

`--timeout` (10s by default) limits the wait for each answer. `--settle-time` (60s) is the longest that a request can take to show in the account, as held or as pending. A move that's still unknown after that long is sent again under a new reference. Every run starts by waiting that long, in case another has just stopped with a move on its way.

**To resume a run that stopped, give the same command again.** It looks up the move that was under way, reads the account and goes on from there. That move's reference is kept in journal.json, in the *state folder*, which is `$XDG_STATE_HOME/substitute` or `~/.local/state/substitute`. You can resume without the journal, as on another machine, once you're sure that the first run has stopped.

If that move was confirmed but the account still doesn't show it, the run sends nothing, and names the reference and the journal. Check with the custodian. **Only if the move was reversed, remove the journal,** and the next run makes the move again. The journal also has other accounts' open moves and any wait that the custodian asked for, so finish those runs and let that wait pass first.

## Exit codes

| Code | Meaning |
|-|-|
| 0 | The command is done. |
| 1 | It was refused. The approval code is wrong, the account is already under 102% or doesn't match the plan, the custodian refused the token, the account or a move, or an earlier run's confirmed move doesn't show. |
| 2 | An option, a setting or a file is bad. |
| 3 | The run is unfinished, so run it again. |

## The sheets

The positions have the columns `asset` and `quantity`. Every asset that's posted needs a row in the inventory, which has these columns:

| Column | Meaning |
|-|-|
| `asset` | The asset's name at the custodian |
| `price` | The price of one unit, such as a bond or a dollar: up to 1,000,000, with up to 8 places |
| `haircut_percent` | The share that doesn't count: 0 to 100, with up to 2 places |
| `funding_bps` | The yearly cost, on market value: 0 to 10,000, with up to 2 places |
| `available` | The whole units that are idle, on top of those posted |
| `eligible` | `yes` or `no`. An ineligible asset counts for nothing |
| `group` | One of the limits' groups, or blank for none. The column is required with `--limits`, and ignored without |

The limits have a row for each group, with the columns `group` and `max_percent`. That is the share of the requirement that the group may count for, from 0 to 200, with up to 2 places.

In any sheet, a row whose cells are all empty or only spaces is skipped, even above the header.

## The custodian's API

Each request carries `CUSTODIAN_TOKEN` as a bearer token, and a 401 or a 403 to a read or a lookup means that the token isn't accepted. Any answer may have a `Retry-After`. If it asks for several waits, the longest usable one is obeyed.

| Request | Answer |
|-|-|
| `GET /accounts/ID` | `{"positions": [{"asset": "USD", "quantity": 91}], "pending": []}`, where `pending` has the references of moves that are accepted but not settled. 404 if it has no such account |
| `POST /accounts/ID/moves` with `{"reference": "…", "kind": "post", "asset": "USD", "quantity": 5}`, or the kind `recall` | `{"status": "confirmed"}`, `"pending"`, or `"rejected"` with a `"reason"`. 400, 401, 403, 404, 422 and 429 mean that the move wasn't made. After anything else, it's looked up |
| `GET /accounts/ID/moves/REFERENCE` | The same statuses, or 404 if it has no such move |

## Limits

- There can be up to a million assets, and a trillion units of each.
- An asset has only one group, so limits can't overlap, as one on an issuer and one on a sector would.
- The choice is greedy, so the set may not be the very cheapest, and "No cheaper set was found" doesn't prove that there's none.
- With `--min-move`, lots of just the minimum can lose nearly all the saving, in a small sheet too. With more than 1,000 assets, the search may also be cut short so that it still takes seconds, and at worst only recalls are proposed.
- A plan doesn't expire. On whatever day it's run, coverage is judged at the prices, the requirement and the limits that were approved.
- **Don't run one account from two state folders at once,** since both runs would make the same moves. One after the other is safe, but the second won't know of a wait that the first was asked for.
- **Don't change the account by hand during a run.** A change between a read and its move is noticed only afterward, when coverage may already be under 102%.
- A request that reaches the account later than the settle time is carried out as well as its replacement.
- A refusal with a status that isn't listed above, such as 409, loses its reason, and the move can be reported as never arriving.
- A wait that the custodian asks for has no ceiling, and it holds up later runs with that state folder too.
- If a successful read's body breaks off, a wait that came with it may be lost, and the read is made again after 1 to 4 seconds.
- After a timeout, a line on standard error speaks of 10 seconds, whatever `--timeout` is.

NOTES.md has the finer rules.

## What's proved

**Proposing**
- Coverage is the sum of each position's value after its haircut, rounded down to a hundredth of a cent. Each group counts only up to its share of the requirement, which is rounded down too.
- A plan has the terms and the quantities of the sheets' rows, and with `--limits` their groups, and it leaves out nothing that's posted. Its aim is the target, unless both what's posted and what's proposed fall short of that, and then it's today's coverage.
- Every unit that's newly posted is needed to reach the aim. Any further recall would miss the aim or be under `--min-move`, unless the asset is free to fund or priced at 0.
- `--min-move` changes nothing in a proposal that has no smaller move.
- The plan that's saved is the one that was chosen, and `run` reads the same plan back, less the assets that are neither posted nor proposed.
- Whatever the target, an account is refused for low coverage only if it's under 102%.

**Running**
- The custodian hears nothing unless the approval code is the plan file's own.
- Every move that's sent is one of the plan's. Applied to the account as it was last read, with nothing pending, it leaves at least 102%, and a recall leaves at least the aim. No post goes ahead of a recall that the aim allows.
- The account is read afresh for each move, at most 5 seconds plus the gap between two requests before it's sent, and never before the run has waited for the settle time.
- No reference is sent twice in a run. After an unclear answer, no move is sent until a lookup finds the outcome, or finds nothing after the settle time. The same goes for a move that an earlier run left in the journal.
- A run sends an asset's move again only if each of its earlier requests was throttled, was never sent or wasn't found after the settle time. A confirmed move that an earlier run of the plan left in the journal isn't repeated.
- A move's reference is saved in the journal before it's sent, and stays there until the move has a final answer or isn't found after the settle time. A run tells you to remove the journal only over an earlier run's confirmed move, when nothing is pending or in doubt.
- A run succeeds only if the custodian showed the proposed quantity of each of the plan's assets.
- A request asks for just the move that was chosen, and the account is taken to hold just what the custodian listed. A move counts as confirmed, rejected, refused, throttled or unknown only on the answers that the API gives for those. A read or a lookup stops the run over the token or the account on just the statuses that mean so.
- Every request waits for its own turn from the rate limiter, and the HTTP client is told not to repeat it or follow a redirect.
- The state folder has an absolute path.

**Checked on every call.** The program tests some rules as it goes, and it's proved that nothing gets past those tests. When a plan is proposed, and again when it's run, it has to cost no more than what's posted, cover an aim of at least 102%, have a limit for each of its groups, and have only eligible assets in quantities that exist. A proposal also has to have no move of an eligible asset under `--min-move`.

The proofs start from the rows that the CSV library reads, and end at the calls to the HTTP client and the file system. They can't rule out someone else changing the account during a run. They assume that a request shows in the account within the settle time, and that once a move shows, later reads show it too.

## What's only tested

The proofs say what's never done. That the program gets anything done is only tested, and so is the rest of this list.

- Every account that's covered gets a proposal, and its saved plan opens. What's posted, eligible and free to fund stays posted.
- On small accounts without `--min-move`, the set is within rounding of the cheapest, which is one unit's cost plus one for each group. It reaches any target that can be reached with that much of today's cost to spare.
- With `--min-move`, no swap costs less than the proposal, or reaches a target that it misses, by more than that rounding. That's tried against every swap on generated accounts of up to five assets, and on one example of 1,000.
- The sheets' cells are parsed and their empty rows skipped. The report, the exit codes and the requests' paths are right, a pending status and a refusal's reason are read, and editing a plan changes its approval code.
- Requests stay under the limit and obey each wait, even across restarts with the same state folder.
- References differ from one run to the next, the lock and the journal are kept in the state folder, and a run finds what the last one saved there. A new plan waits for the account to show the last move of an old one.
- After timeouts, late requests, kills, power cuts, a failing disk, a change of state folder or two runs at once in one folder, coverage holds and a second run finishes with each move made once. That's tried on the sample and on generated accounts of up to seven assets. Failures with a target or limits are tried on one small plan of each kind.
