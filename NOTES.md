# Notes

## Open questions about the spec
None.

## Rules that must always hold
1. Our coverage after haircuts is never below 102% of the requirement after any confirmed step, so nothing is recalled until enough replacement is confirmed.
2. No move is sent twice for one reference, and after a timeout nothing is sent until that move has been looked up.
3. The proposed set never costs more to fund than what we have posted now.
4. Every asset in the proposed set is eligible, and we have it in that quantity.
5. Nothing moves unless the analyst approved it.
6. We stay under the custodian's request limit, and send no request during any wait that an answer asked for, within the limits that README.md gives.
7. A run that stops halfway can be finished, with no move lost or made twice, whatever stopped it.
8. A run that the custodian turns away for its token or account never exits 3.
9. Nothing is newly posted that the plan's aim doesn't need.
10. Collateral above a group's limit never counts toward coverage, in a proposal or at any step of a run.
11. No recall leaves coverage below the plan's aim, which is never under 102%.
12. The moves, groups and totals in the report are those of the plan that's saved.
13. Every asset has the group of its own row. Adding or removing empty rows in any sheet changes no report, plan file, approval code or exit code.
14. With `--min-move`, no eligible asset moves by less than the minimum, and up to 1,000 assets, no swap beats the proposal by more than rounding.
15. At any size, no recall is left out or cut short if making it, or making it larger, would be big enough and leave the aim covered, unless the asset is free to fund or priced at 0.

## Other rules
- Everything is in one currency.
- A posted asset that has no row in the inventory is an error. One that's marked ineligible counts for nothing, and is recalled in full, even if that's under `--min-move`.
- A group's limit is its `max_percent` of the requirement, rounded down to a hundredth of a cent. Group names are compared exactly, so `corp` isn't `CORP`. With `--limits`, every row's group has to be in the limits, even if the asset is ineligible or there's none of it.
- The plan's aim is the target's share of the requirement, rounded up to a hundredth of a cent. If no set is found that reaches it at today's cost or less, the aim is the coverage that the account has now. Today's cost includes that of anything ineligible that's posted.
- Once a group is full, the next cheapest assets are used. Without `--min-move`, the set may miss the very cheapest only through rounding to whole units. A group's last unit may take it over its limit, if that's the cheaper way to cover the rest.
- Coverage above the aim is recalled, and so is collateral above a limit, unless it's free to fund, which means a `funding_bps` of 0, or the recall would be under `--min-move`. The dearest units are left out first, so leaving out a free one never raises the cost.
- A move's size is its quantity times the price, before the haircut and with no rounding.
- The 1,000 assets of rule 14 are the inventory's rows, counting those that are ineligible or that there's none of.
- A post is never padded with units that the aim doesn't need (rule 9). But a recall may make all of a post needed, so a target that's less than the minimum away can be reached by a larger swap, even into a dearer asset. If only a smaller post would reach it, it's missed, and the aim is the coverage that the account has now.
- If dropping needless units would leave a post under the minimum, it's cut only to the minimum, and the rest comes out of cheaper assets. If they can't give that up, the post is left out.
- The minimum isn't in the plan file, so the same moves have the same approval code with it or without.
- `run` doesn't judge whether a plan's posts are needed, so a plan that an older version saved is carried out as it was approved.
- When two choices cost the same, what's posted stays. If there's nothing to move, or no `--out`, no plan is written and no approval code is printed.
- `propose` never replaces an existing file.
- Each asset moves once, in full. A recall goes as soon as it would leave coverage at the aim or more, and no sooner, even if what it recalls counts for nothing.
- Whatever the target, an account is refused only under 102%. A plan whose aim is under 102%, whose set misses its aim, or that has a group with no limit, exits 2.
- The account is read before each move. It's read again if the move is throttled, or can't leave within 5 seconds more than the usual gap between requests, as when the read came with a wait.
- A run stops if the account holds an asset that the plan doesn't know, or a quantity that's neither the posted nor the proposed one.
- While the account lists a pending move, or doesn't yet show a confirmed one, the run waits for up to the settle time and then stops.
- That stop exits 1 if nothing is pending and the only move that doesn't show is the one that an earlier run of the same plan left in the journal. Otherwise it exits 3. A move that the journal no longer has, or has for another plan, isn't looked for, so if it was reversed, a plan that needs it makes it again.
- A read or a lookup that's turned away isn't tried again, and the message gives the status and names `CUSTODIAN_TOKEN` or the account. An answer that breaks off within its headers has no status, so it counts as a failed read.
- A refused move stops the run, and the earlier moves stand. Running the plan again tries that move again.
- A run waits without limit while its own move is pending, and obeys a wait of any length. It stops after five failures of one read, or three moves in a row that never arrive.
- Reads and lookups count toward the request limit. Requests are evenly spaced, with no bursts.
- A header's list of waits may have dates in it too. A word in the list is passed over. Figures that can't be read end the list, so the year of `January 7, 2027` isn't taken for seconds.
- A `Retry-After` that's a date is counted from the answer's `Date`, if that's behind our clock.
- A 429 with no usable `Retry-After` pauses the run for one whole period of the limit.
- One run goes at a time for each state folder, whatever its account.
