# Reviews

## 2027-01-07, at 508f263

### What was tried
- `propose` against brute force, on about 65,000 small accounts with and without `--target`, `--limits` and `--min-move`, and against single swaps on 30,000 more. None panicked, and where the saved plan was compared with the report, they agreed.
- Sheets of 300 to a million assets. The slowest took 28 s: a million equal lots, with all three options.
- Odd sheets and options: a BOM, blank and short rows, a file cut short, the same content twice, control characters, odd groups and numbers, and `--out` on a link or an input.
- `run` against a custodian that throttles, times out, leaves moves pending and gives odd statuses and waits. Also 40 sequences of faults and kills, three runs at once, and a journal that's cut short, a link, or removed during a run. I found no bug in `run`, beyond the gaps below that README.md names.

### Bugs, worst first
All three need `--min-move`. Each table is the inventory, with the positions in the column `posted`, and every asset is eligible.

**1. A target is missed, though one large swap reaches it and costs less than today.**

| asset | price | haircut_percent | funding_bps | posted | available |
|-|-|-|-|-|-|
| USD | 1 | 0 | 35 | 1500000 | 0 |
| A | 1 | 0 | 5 | 9100000 | 1100000 |
| B | 1 | 0 | 10 | 0 | 1650000 |
| C | 1 | 0 | 15 | 0 | 5000000 |

- Options: `--requirement 10000000 --target 110 --min-move 1000000`.
- Right: a plan that reaches 110%, such as recalling 1,500,000 USD and posting 1,900,000 C. That costs 7,400 a year against 9,800 now, has no needless unit, and leaves alone B, the only asset with a small move without the option. README.md says that "a target that larger moves can reach" is still found. The program itself proposes that swap with the stricter `--min-move 1200000`.
- Got: recall 1,100,000 USD and post 1,100,000 A, with coverage of 106% and `Short of target 400,000.00`.

**2. "No cheaper set was found", though large enough moves would save 64% of the cost.**

| asset | price | haircut_percent | funding_bps | posted | available |
|-|-|-|-|-|-|
| A | 1 | 0 | 50 | 300000 | 0 |
| B | 1 | 0 | 15 | 300000 | 0 |
| C | 1 | 0 | 20 | 400000 | 0 |
| D | 1 | 0 | 5 | 300000 | 400000 |
| E | 1 | 0 | 10 | 0 | 400000 |

- Options: `--requirement 1000000 --target 120 --min-move 300000`.
- Right: some cheaper set. Without the option only B's move is small. With B kept, recalling all of A and C and posting 300,000 each of D and E covers exactly 120%, for 1,050 a year against 2,900. The set needn't be the very cheapest, but README.md says that "the savings that are left are still found".
- Got: no moves, and a saving of 0.00.

**3. Coverage above the aim stays posted, though its recall is big enough.**

| asset | price | haircut_percent | funding_bps | posted | available |
|-|-|-|-|-|-|
| A | 99.5 | 2 | 50 | 14 | 5 |
| B | 10 | 0 | 20 | 6 | 8 |
| C | 7.33333333 | 0 | 10 | 2 | 4 |

- Options: `--requirement 1210 --target 105 --min-move 40`.
- Right: with 1 A recalled, all 6 of B should go too. They're worth 60, and would leave 1,282.2966 against an aim of 1,270.50. NOTES.md has coverage above the aim recalled unless it's free or the recall is under the minimum, and B makes no small move without the option.
- Got: only the recall of 1 A, with coverage of 1,342.2966 (110.93%).

### Known gaps, for the owner to decide
README.md or NOTES.md allows each of these. I tried each one, and it could hurt.
- **One small move can rule out the asset that has the whole saving.** Post 10,200,000 USD at 45 bps against 10,000,000. Leave idle 203 lots of 50,000 at 10 bps, and 20,000,000 T at 12 bps, all priced at 1. With `--min-move 100000`, no cheaper set is found, because T would have made a small post without the option. Swapping USD for T would save 33,660 of 45,900 a year. Should a larger move of a left-out asset be allowed?
- **Lots of just the minimum lose nearly all the saving, in a small sheet too.** Post 100 bonds at 40 bps and leave 100 idle at 10 bps, each 100 units at 1,000, against 9,600,000. `--min-move 100000` saves 800 a year, by recalls alone. Posting 98 lots in place of the 100 would save 30,200, but has 8 units that the aim doesn't need. Should a post be padded up to the minimum?
- **A small ineligible asset is recalled,** even one that's worth 1.00. That's NOTES.md's open question.
- **A recall that arrives after the settle time is made twice.** Coverage fell under 102%, after the run had exited 0.
- **Two runs with different state folders make the same move twice.** Both posted 5,000 UST-2029, and then stopped.
- **A withdrawal by hand, between a read and a recall,** left coverage under 102%.
- **A finished plan runs again** at its old prices, if the account is back at its old quantities.
- **A wait has no ceiling, and outlasts the run.** `Retry-After: 1800000000`, a Unix time sent in place of seconds, made that run and the next one with its state folder wait, for about 31 years.
- **A wait is lost if it comes with a 200 whose body breaks off.** The run finished within 6 s, though it was asked to wait 30 s.

## 2027-01-07, a second review, at 0e4a519
The code is the same as in the review above, so its bugs and gaps still stand.

### What was tried
- Sheets as a spreadsheet saves them: empty rows and columns, headings and totals among the rows, notes that look like rows, other line endings and separators, and sheets given through pipes.
- `propose` on 24,000 accounts of up to 300 assets, with realistic terms, many ties, or extreme prices and haircuts. Without `--min-move`, each was compared with the best set of fractional units, and no cost or missed target was beyond what README.md allows. With it and without, I looked for moves that could be undone at no cost. None panicked.
- A plan with a million posted assets and 100,000 groups, a file of 270 MB. It was proposed in 4 s, and run in 19 s.
- `run` against answers that are chunked, stalled, redirected, informational or of no stated length, with a URL that has a path or a query, with extreme times, and resumed after SIGINT, SIGTERM and SIGHUP. I found no bug in `run`.

### Bugs, worst first
Both 1 and 2 use this limits.csv:

    group,max_percent
    CORP,30

**1. With `--limits`, an empty row in the inventory puts the assets below it in the wrong groups. A run took coverage to 30%, and reported 102%.**

The positions are 10,200,000 USD. The inventory's third line is an empty row, as a spreadsheet saves it:

    asset,price,haircut_percent,funding_bps,available,eligible,group
    USD,1,0,45,0,yes,
    ,,,,,,
    CORP-A,1000,0,10,20000,yes,CORP

- Options: `--requirement 10000000 --limits limits.csv --out plan.json`.
- Right: post 3,000 CORP-A and recall 3,000,000 USD, as it does without that row, since CORP counts for at most 3,000,000. Without `--limits`, such a row changes nothing.
- Got: post 10,200 CORP-A and recall all the USD, with no warning. The report has CORP at 0.00 after, and the saved plan gives CORP-A no group. `run` made both moves, printed "Coverage is 10,200,000.00 (102.00%)" and exited 0. What counts is then 3,000,000. That breaks SPEC.md's 102%, and rules 1 and 10 of NOTES.md.
- With such a row, I also saw an account at 30% accepted as 102%, one at 102% refused as 30%, and the misspelled group `CROP` accepted. In the sample's inventory, one after any of the first four lines changes the proposal for `--target 105 --limits`.
- README.md lists as proved that "a plan has the terms, the groups, … of the sheets' rows". For the groups, this input makes that false.

**2. With `--limits`, a posted bond is swapped for an idle one on the same terms, which saves nothing.**

The table is the inventory, with the positions in the column `posted`. Every asset is eligible, with no haircut.

| asset | price | funding_bps | group | posted | available |
|-|-|-|-|-|-|
| USD | 1 | 45 | | 620000 | 0 |
| A | 1000 | 10 | | 0 | 100 |
| B | 1000 | 10 | CORP | 300 | 0 |
| C | 1000 | 10 | | 100 | 0 |
| D | 1000 | 5 | | 0 | 620 |

- Options: `--requirement 999500 --limits limits.csv`.
- Right: recall the USD and post 620 D, which covers 102.03% for 710 a year. It proposes just that if A's row is removed. NOTES.md says that "when two choices cost the same, what's posted stays", and the custodian charges for each move.
- Got: those moves, and also a post of 1 A and a recall of 1 B, for the same 710 a year.

**3. An eligible asset with a price of 0 is recalled, which saves nothing, but only if something else moves.**

Post 1,020 USD at 45 bps, and 500 Z at a price of 0 and 30 bps. Leave idle 2,000 T at 10 bps. USD and T are priced at 1, and nothing has a haircut.

- Options: `--requirement 1000`.
- Right: swap the USD for T, and leave Z, by the same rule as in 2. Z does stay if there's no T to post.
- Got: that swap, and a recall of all 500 Z.

### Known gaps, for the owner to decide
- **With two `Retry-After` headers, only the first is obeyed,** as when a gateway adds its own. A 429 with `1` and then `6` paused the run for 1 s. If they're joined, as `6, 6`, the wait counts as unusable, and the pause is one period of the limit.
- **A refusal with a status that README.md doesn't list loses its reason.** A 409 with `{"status": "rejected", "reason": "cut-off has passed"}`, which a lookup then didn't find, was sent three times. The run exited 3 with "3 moves in a row never arrived. Run it again to resume."
