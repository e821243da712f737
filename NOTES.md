# Notes

## Open questions about the spec
None.

## Rules that must always hold
1. After any confirmed step, coverage after haircuts is at least 102% of the requirement. After a recall it's at least the plan's aim, which is never under 102%. So nothing is recalled until enough replacement is confirmed.
2. Collateral above a group's limit never counts toward coverage, in a proposal or at any step of a run.
3. The proposed set never costs more to fund than what's posted now. Every asset in it is eligible, and we have it in that quantity.
4. Nothing is newly posted that the plan's aim doesn't need.
5. Whatever the aim doesn't need is recalled, including collateral above a limit, in a sheet of any size. The exceptions, all for eligible assets, are one that's free to fund (a `funding_bps` of 0), which stays, one priced at 0, which may stay, and a recall that would be under `--min-move`.
6. With `--min-move`, no eligible asset moves by less than the minimum. If the inventory has up to 1,000 rows, counting those that are ineligible or that there's none of, no swap beats the proposal by more than rounding.
7. Every asset has the group of its own row. Adding or removing empty rows in any sheet changes no report, plan file, approval code or exit code.
8. The moves, groups and totals in the report are those of the plan that's saved, and nothing moves unless the analyst approved that plan.
9. No move is sent twice for one reference, and after a timeout nothing is sent until that move has been looked up.
10. A run that stops halfway can be finished, with no move lost or made twice, whatever stopped it.
11. We stay under the custodian's request limit, and send no request during any wait that an answer asked for, within the limits that README.md gives.
12. A run that the custodian turns away for its token or account never exits 3.

## Other rules

### The sheets
- Everything is in one currency.
- Group names are compared exactly, so `corp` isn't `CORP`. With `--limits`, every row's group has to be in the limits, even if the asset is ineligible or there's none of it.
- If the sheets have several mistakes, one is reported. The positions come first, then the inventory, then the limits, and last the inventory's groups.

### Proposing
- The target's share of the requirement is rounded up to a hundredth of a cent. Today's cost includes that of anything ineligible that's posted.
- Once a group is full, the next cheapest assets are used. A group's last unit may take it over its limit, if that's the cheaper way to cover the rest.
- Of the units that the aim doesn't need, the dearest are left out first. Among equally dear ones, the lowest row of the inventory goes first, and what's posted goes last.
- When two choices cost the same, what's posted usually stays, but with `--limits` a unit can be swapped for one on the same terms, and with or without, an asset priced at 0 can be recalled.
- `--min-move` has the same form and range as `--requirement`. An asset whose move would be too small either stays as it is or makes a move that's big enough. Exactly the minimum is big enough, and a move's size isn't rounded.
- A post is never padded to reach the minimum, so a target that only a smaller post would reach is missed. But a recall may make all of a post needed, so that target can be reached by a larger swap, even into a dearer asset.
- If dropping needless units would leave a post under the minimum, it's cut only to the minimum, and the rest comes out of cheaper assets. If they can't give that up, the post is left out.
- If there's nothing to move, no plan is written and no approval code is printed.

### Running
- A plan whose aim is under 102%, whose set misses its aim, or that has a group with no limit, exits 2.
- The state folder has to come from an absolute path, and an empty `XDG_STATE_HOME` counts as unset. One run goes at a time for each state folder, whatever its account.
- Each asset moves once, in full. A recall goes as soon as it would leave coverage at the aim or more, and no sooner, even if what it recalls counts for nothing.
- The account is read before each move. It's read again if the move is throttled, or can't leave within 5 seconds more than the usual gap between requests, as when the read came with a wait.
- A run stops if the account holds an asset that the plan doesn't know, or a quantity that's neither the posted nor the proposed one.
- While the account lists a pending move, or doesn't yet show a confirmed one, the run waits for up to the settle time and then stops. It exits 1 if nothing is pending and the only move that doesn't show is the one that an earlier run of the same plan left in the journal. Otherwise it exits 3.
- A move that the journal no longer has, or has for another plan, isn't looked for. So if it was reversed, a plan that needs it makes it again.
- A refused move stops the run, and the earlier moves stand. Running the plan again tries that move again.
- A read or a lookup that's turned away isn't tried again, and the message gives the status and names `CUSTODIAN_TOKEN` or the account. A move that's in doubt then stays open, for a run with a good token to look up. An answer that breaks off within its headers has no status, so it counts as a failed read.
- A run waits without limit while its own move is pending. It stops with exit code 3 after five failures of one read, after three moves in a row that never arrive, or once one move has been put off ten times, by being throttled or too late for its read. In that last case a lower request limit may let it finish.

### Pacing
- Reads and lookups count toward the request limit. Requests are evenly spaced, with no bursts.
- A `Retry-After` may list several waits, with commas between them, and dates among them. A word in the list is passed over. Figures that can't be read end the list, so the year of `January 7, 2027` isn't taken for seconds.
- A wait that's given as a date is counted from the answer's `Date`, if that's behind our clock.
- A 429 with no usable `Retry-After` pauses the run for one whole period of the limit.
