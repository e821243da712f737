# Notes

## Open questions about the spec
- **Which API does the custodian have?** The spec names none, so the runner speaks a small one of its own, which README.md describes.
- **How late can a move that timed out still take effect?** "No move is sent twice for one reference" is taken literally, so a move that never arrived is sent again under a new reference. That is safe only once the first request can no longer arrive. The runner assumes 60 seconds unless it's told otherwise. Check this with the custodian, since a request that arrives later would be carried out as well as its replacement.
- **Can two people run a plan at the same time?** Runs with different state folders, as on two machines, can't keep each other out, and would each make the same moves. Only the custodian could prevent that, by a lock or a conditional move. One run after another repeats no move, because every run begins by waiting for the settle time, but it won't know of a wait that the custodian asked the other for. If the desk always uses one state folder, most runs wouldn't need that first wait.
- **Can anyone else change the account during a run?** The API can't make a recall conditional on what the account holds, so a change between a read and the move that follows it is noticed only afterward. The runner keeps that time short, and stops if it can't. So a custodian that allows fewer requests than `--requests` and `--per` say may stop a run, until it's given the lower limit.
- **Does the custodian ask for waits on successful reads?** If such an answer's body breaks off, the HTTP client loses its `Retry-After`, and the read is made again after 1 to 4 seconds. Any wait that's asked for then is obeyed.
- **What if the account is under 102% to begin with?** A first post might leave it still under, so the runner refuses. That is a margin call and not a substitution.
- **Does a plan go stale?** The spec gives no time limit, so a plan can be run on any day, and coverage is judged at the prices and the requirement that were approved.

## Rules that must always hold
1. Our coverage after haircuts is never below 102% of the requirement after any confirmed step, so nothing is recalled until enough replacement is confirmed.
2. No move is sent twice for one reference, and after a timeout nothing is sent until that move has been looked up.
3. The proposed set never costs more to fund than what we have posted now.
4. Every asset in the proposed set is eligible, and we have it in that quantity.
5. Nothing moves unless the analyst approved it.
6. We stay under the custodian's request limit, and wait whenever it asks us to.
7. A run that stops halfway can be finished, with no move lost or made twice, whatever stopped it.
8. A run that the custodian turns away for its token or account never exits 3.
9. Nothing is newly posted that 102% doesn't need.

## Other rules
- Everything is in one currency.
- A posted asset that has no row in the inventory is an error. One that's marked ineligible counts for nothing, and is recalled in full.
- The proposal leaves no buffer: coverage above 102% is recalled, unless it's free to fund, which means a `funding_bps` of 0. The dearest units are left out first, so leaving out a free one never raises the cost.
- `run` doesn't judge whether a plan's posts are needed, so a plan that an older version saved is carried out as it was approved.
- When two choices cost the same, what's posted stays. If there's nothing to move, no plan is written.
- `propose` never replaces an existing file.
- Each asset moves once, in full. A recall goes as soon as the confirmed posts allow it.
- The account is read before each move. It's read again if the move is throttled, or can't leave within 5 seconds more than the usual gap between requests, as when the read came with a wait.
- A run stops if the account holds an asset that the plan doesn't know, or a quantity that's neither the posted nor the proposed one.
- While the account lists a pending move, or doesn't yet show a confirmed one, the run waits for up to the settle time and then stops.
- That stop exits 1 if nothing is pending and the only move that doesn't show is the one that an earlier run of the same plan left in the journal. Otherwise it exits 3. A move that the journal no longer has, or has for another plan, isn't looked for, so if it was reversed, a plan that needs it makes it again.
- A read or a lookup that's turned away isn't tried again, and the message gives the status and names `CUSTODIAN_TOKEN` or the account. An answer that breaks off within its headers has no status, so it counts as a failed read.
- A refused move stops the run, and the earlier moves stand. Running the plan again tries that move again.
- A run waits without limit while its own move is pending, and obeys a wait of any length. It stops after five failures of one read, three moves in a row that never arrive, or ten tries of one move that are throttled or too late for their read.
- Reads and lookups count toward the request limit. Requests are evenly spaced, with no bursts.
- A `Retry-After` that's a date is counted from the answer's `Date`, if that's behind our clock.
- A 429 with no usable `Retry-After` pauses the run for one whole period of the limit.
- One run goes at a time for each state folder, whatever its account.
