# Collateral Substitution Runner

`substitute` proposes a cheaper set of collateral for a margin account. Once an analyst approves it, it sends the posts and recalls to the custodian, in an order that keeps coverage after haircuts at 102% of the requirement or more.

## Try it

Build it with `stet build`, which writes tmp/main. Then:

    tmp/main propose sample/positions.csv sample/inventory.csv \
      --requirement 10000000 --account F-1 --out tmp/plan.json

This prints the moves, the coverage, the yearly saving and an approval code. The code is a hash of the plan file, so passing it to `run` approves that plan and no other. To run the plan against a pretend custodian, which throttles one move and lets another time out:

    python3 sample/custodian.py 8471 sample/positions.csv &
    CUSTODIAN_URL=http://127.0.0.1:8471 CUSTODIAN_TOKEN=pretend \
      tmp/main run tmp/plan.json --approve 5ee1eca25a9f75f0 --requests 5 --per 1s --settle-time 3s

`--requests` and `--per` are the custodian's published limit. `--timeout` (10s) limits the wait for each answer. `--settle-time` (60s) is the longest that a request can take to show in the account, as held or as pending. A move that's still unknown after that long is sent again, under a new reference. Every run waits that long before it first reads the account, in case another run has just stopped with a move on its way.

The account is read just before each move, and again if the move has to wait.

**To resume a run that stopped, give the same command again.** It looks up the move that was under way, reads the account and goes on from there. That move's reference is kept in journal.json, in `$XDG_STATE_HOME/substitute` or `~/.local/state/substitute`. Whichever of `XDG_STATE_HOME` and `HOME` is used has to be an absolute path, and an empty `XDG_STATE_HOME` counts as unset. A run can be resumed without the journal, as on another machine, but **make sure that the first run has stopped**.

If that move was confirmed, nothing is pending, and the account still doesn't show it after a second settle time, the run sends nothing and exits 1, with the move's reference and the journal's path. Check with the custodian. **Only if the move was reversed, remove the journal,** and the next run makes the move again. The journal also has the open moves of this state folder's other accounts, and any wait that the custodian asked for, so finish those runs and let that wait pass first.

| Exit code | Meaning |
|-|-|
| 0 | Done |
| 1 | Refused: the code is wrong, the account is already under 102% or doesn't match the plan, the custodian refused the token, the account or a move, or an earlier run's confirmed move doesn't show |
| 2 | A bad option, setting or file, such as a plan whose aim is under 102% or whose set misses its aim |
| 3 | Unfinished, so run it again |

## A buffer, and limits on groups

    tmp/main propose sample/positions.csv sample/inventory.csv \
      --requirement 10000000 --account F-1 --target 105 --limits sample/limits.csv

Without `--out`, nothing is saved and there's no approval code, so you can compare targets. This prints:

    Move    Asset      Quantity     Posted  Proposed
    recall  USD       5,748,330  6,000,000   251,670
    post    UST-2029      5,000          0     5,000
    post    UST-2036      1,218          0     1,218

    Group         Limit           Now           After
    GOV    6,000,000.00          0.00  6,000,236.0250
    CORP   4,500,000.00  4,248,330.00    4,248,330.00

    Requirement        10,000,000.00
    Target             10,500,000.00 (105.00%)
    Coverage now       10,248,330.00 (102.48%)
    Coverage after     10,500,000.00 (105.00%)
    Yearly cost now    40,853.25
    Yearly cost after  22,712.9062
    Yearly saving      18,140.3438

**`--target`** is from 102, the default, to 200, with up to 2 places. The plan's *aim* is that share of the requirement. If no set is found that reaches it at today's cost or less, the aim is the coverage that the account has now, and the row `Short of target` gives the difference. A recall goes only once it would leave coverage at the aim, so a run that stops halfway hasn't spent the buffer. Whatever the target, an account is refused only under 102%.

**`--limits`** caps how much each group of assets counts for. Holding more is allowed, but the rest counts for nothing, in the report and at each step of a run. The table of groups shows each one's whole value. **An asset has only one group,** so limits that overlap, such as one on an issuer and one on a sector, can't be expressed.

The plan holds its aim, groups and limits, so its approval code covers them, and `run` needs no option for them.

## Leaving out small moves

    tmp/main propose sample/positions.csv sample/inventory.csv \
      --requirement 10000000 --account F-1 --min-move 3000000

Without the option, the sample recalls 2,894 of CORP-2031, which are worth 2,843,355. With it, they stay. The cash is then replaced by two posts that are each big enough:

    Move    Asset      Quantity     Posted  Proposed
    recall  USD       6,000,000  6,000,000         0
    post    UST-2029      3,150          0     3,150
    post    UST-2036      3,121          0     3,121

    Requirement        10,000,000.00
    Minimum move       3,000,000.00
    Coverage now       10,248,330.00 (102.48%)
    Coverage after     10,200,436.1437 (102.00%)
    Yearly cost now    40,853.25
    Yearly cost after  22,115.0325
    Yearly saving      18,738.2175

**`--min-move`** is the least that's worth moving, in the same form and range as `--requirement`. A move's size is its quantity times the price, before the haircut and with no rounding, and exactly the minimum is big enough. An asset whose move would be smaller either stays as it is or makes a move that's big enough. A proposal that has no smaller move is unchanged. It works together with `--target` and `--limits`, and `run` needs no option for it.

- **An ineligible asset is still recalled, however small it is,** since none may stay in the set.
- **With up to 1,000 assets, no swap beats the proposal.** A *swap* is one recall, one post or one of each, from what's posted today, that keeps every rule of a proposal. Recalls of ineligible assets come on top. If a swap reaches the target, so does the proposal, and the proposal costs no more than any swap that covers its aim. Both allow for rounding to whole units, as without the option. In a larger inventory, swaps aren't searched for.
- **At any size, no recall is left out or cut short** if making it, or making it larger, would be big enough and leave the aim covered. What's free to fund still stays.
- **The set needn't be the very cheapest** of those with no small move. No post is padded with units that the aim doesn't need, so a target that only a smaller post would reach is missed.
- Leaving out one small move can make another, and so on through the sheet. With more than 1,000 assets, a long chain of those is cut short so that `propose` still takes seconds, and at worst only recalls are proposed. That can happen if nearly every post would be of just the minimum.

## Limits

- **Don't run one account from two state folders at once,** as on two machines. The runs can't keep each other out, and would each make the same moves. One after the other is safe, but the second won't know of a wait that the custodian asked the first for.
- **Don't change the account by hand during a run.** A change between a read and the move that follows it is noticed only afterward, when coverage may already be under 102%.
- A request that reaches the account later than the settle time is carried out as well as its replacement.
- If a successful read's body breaks off, a wait that came with it may be lost. The read is made again after 1 to 4 seconds, and any wait that's asked for then is obeyed.
- A run stops, with exit code 3, once one move has been put off ten times, by being throttled or too late for its read. A lower request limit may let it finish.
- An account that's already under 102% is refused, by `propose` and by `run`. That is a margin call and not a substitution.
- A plan doesn't expire. On whatever day it's run, coverage is judged at the prices, the requirement and the limits that were approved.

## The sheets

Positions has the columns `asset` and `quantity`. The inventory has a row for each asset that's posted or could be:

| Column | Meaning |
|-|-|
| `asset` | Its name at the custodian |
| `price` | Of one unit, such as a bond or a dollar: up to 1,000,000, with up to 8 places |
| `haircut_percent` | 0 to 100, with up to 2 places |
| `funding_bps` | The yearly cost, on market value: 0 to 10,000, with up to 2 places |
| `available` | Whole units that are idle, on top of those posted |
| `eligible` | `yes` or `no` |
| `group` | One of the limits' groups, or blank for none. It's required with `--limits`, and ignored without |

The limits sheet has a row for each group, with the columns `group` and `max_percent`: the share of the requirement that it may count for, from 0 to 200, with up to 2 places.

In any sheet, a row whose cells are all empty or only spaces is skipped, even above the header.

So that the arithmetic stays exact, there can be up to a million assets, and a trillion units of each.

## The custodian's API

Each request carries CUSTODIAN_TOKEN as a bearer token. Any answer may have a `Retry-After`. If it has several, or one with commas between several waits, the longest usable wait is obeyed. A 401 or a 403 to a read or a lookup means that the token isn't accepted. A move that's in doubt then stays open, for a run with a good token to look up.

| Request | Answer |
|-|-|
| `GET /accounts/ID` | `{"positions": [{"asset": "USD", "quantity": 91}], "pending": []}`, where `pending` has the references of moves that are accepted but not settled. 404 if it has no such account |
| `POST /accounts/ID/moves` with `{"reference": "…", "kind": "post", "asset": "USD", "quantity": 5}`, or the kind `recall` | `{"status": "confirmed"}`, `"pending"`, or `"rejected"` with a `"reason"`. 400, 401, 403, 404, 422 and 429 mean that the move wasn't made. After anything else, it's looked up |
| `GET /accounts/ID/moves/REFERENCE` | The same statuses, or 404 if it has no such move |

## What's proved

**From the sheets to the plan**
- Coverage, here and below, is the sum of each position's value at the plan's prices, after its haircut and rounded down to a hundredth of a cent. Each group counts only up to its limit.
- A group's limit is its row's share of the requirement, rounded down.
- A plan has the terms, the posted quantities and the available quantities of the sheets' rows, and leaves out nothing that's posted. Choosing a set changes none of those, nor the groups, the requirement or the limits.
- A plan's aim is the target's share of the requirement, rounded up, if either what's posted or what's proposed covers that much. Otherwise it's the coverage of what's posted.
- Every unit that a proposal newly posts is needed: without it, coverage would be under the aim.
- A proposal leaves no recall to make: any further recall of an asset would miss the aim, or be under `--min-move`. That says nothing of an asset that's free to fund or priced at 0.
- If the proposal without `--min-move` moves no eligible asset by less than the minimum, that option changes neither the set nor the aim.
- The plan that's saved is the one that was chosen. If `run` accepts the file, it reads the same account, requirement, aim, limits and assets, less those that are neither posted nor proposed.
- The custodian hears nothing unless the code that's given is the plan file's own.

**Coverage**
- Every move that's sent is one of the plan's. Applied to the account as it was last read, with nothing pending, it leaves the plan's assets covering at least 102%. A recall leaves them covering at least the aim.
- No post is chosen while a recall would leave coverage at the aim or more.
- Whatever the target, an account is refused for low coverage only if it's under 102%.
- The account is read afresh for each request to move. When the request is sent, that read is no older than 5 seconds plus the gap between two requests (`--per` divided by `--requests`).
- A run succeeds only if the custodian showed the proposed quantity of each of the plan's assets.

**Each move once**
- Within a run, no reference is sent twice.
- After a move with no final answer, no move is sent until a lookup finds it confirmed or rejected, or it's *given up for lost*: a lookup that began after the settle time finds nothing. The same goes for the move that an earlier run left in the journal.
- A run sends an asset's move again only if each of its earlier requests was throttled, was never sent or was given up for lost. Nor does it repeat the move that an earlier run of the plan left in the journal, if that was confirmed.
- The account isn't read until the run has waited for the settle time.
- A move is sent only after the journal has been saved with its reference, which stays there until the move has a final answer or is given up for lost.
- A run tells you to remove the journal only over the move that an earlier run left there. It does so only if a lookup found that move confirmed, nothing is pending, and none of its own moves is in doubt.
- The state folder is named by an absolute path. That the lock and the journal are kept in it is only tested.

**Over HTTP**
- A move's body has its reference, kind, asset and quantity, and the account has just the positions that the custodian listed.
- A move counts as confirmed or rejected only on a 2xx that says so, as refused only on a 400, 401, 403, 404 or 422, as throttled only on a 429, and as unknown only on a 404.
- If a read or a lookup ends in a 401 or a 403, or a read of the account ends in a 404, the run stops and blames the token or the account. It blames them for no other answer to a read or a lookup.
- Every request waits for its own turn from the rate limiter, and the HTTP client is told not to repeat it or follow a redirect.

### Where the proofs stop
- They start from the rows that the CSV library reads once the empty ones are gone, and end at the calls to the HTTP client and the file system.
- They can't rule out someone else changing the account between a read and its move.
- They can't rule out a run with another state folder going at the same time.
- They take the custodian at its word: that no request shows in the account later than the settle time, and that once the account shows a move, later reads do too.
- They say what's never done. That `propose` finds a saving or reaches a target, and that a run gets anything done, is only tested. So "No cheaper set was found" and `Short of target` don't prove that there's no better set.

## What's checked at run time

Each plan is checked when it's proposed, and again when it's run: it costs no more to fund than what's posted, covers its aim, which is at least 102%, has a limit for each of its groups, and has only eligible assets, in quantities that the sheets say exist. It's proved that no plan gets past this check while breaking one of those rules.

With `--limits`, each asset's group is checked to come from the row that names that asset. It's proved that no other gets past that check.

With `--min-move`, each proposal is also checked for a smaller move of an eligible asset. It's proved that none gets past that check.

## What's only tested

- Every account that's covered gets a proposal, and its saved plan opens. The choice is greedy, so it may not be the very cheapest. On small cases without `--min-move`, it's within one unit's cost of the best, plus one for each group, and it reaches any target that can be reached with that much of today's cost to spare.
- With `--min-move`, no swap costs less than the proposal, or reaches a target that it misses, by more than that rounding. That's tried against every swap on generated accounts of up to five assets, and on one example of 1,000.
- What's posted, eligible and free to fund stays posted, even above a limit. Without `--min-move`, where several free assets could give up units that aren't needed, the lowest row of the inventory first gives up all that it can.
- Parsing the sheets' cells, skipping their empty rows, printing the report, the exit codes, the paths of the requests, and reading a pending status or a refusal's reason.
- Editing a plan changes its approval code.
- Requests stay under the limit and obey each wait, even across restarts with the same state folder.
- References differ from one run to the next, and a run finds what the last one saved in the journal.
- A new plan waits for the account to show the last move of an old one, which it assumes takes no longer than the settle time.
- After timeouts, late requests, kills, power cuts, a failing disk, a change of state folder or two runs at once in one folder, coverage holds and a second run finishes with each move made once. That's tried on the sample, and on generated accounts of up to seven assets. Failures during a run with a target or limits are tried on one small plan of each kind.
