# What This Ground Can Grow

This service tells a farm which of its acres are ready for a crop, even after its fields have been redrawn. It answers over HTTP, and keeps its data in Postgres.

Fields are made of small permanent plots. Workers record what's sown and sprayed on a field, and that history stays with its plots however the boundaries move. An adviser says how long each crop has to wait after another crop or a treatment. You can then propose a crop for any set of plots. The report says which acres are clear, restricted or unknown, the events responsible, and the first date when all of them can be sown.

Read the [limits](#limits) before you rely on an answer.

## Running it

You need Postgres 14 or later, and an empty database for each farm. The service makes its own tables.

```sh
stet build
createdb farm
export DATABASE_URL=postgres://localhost/farm
export ADMIN_TOKEN=$(openssl rand -hex 16)    # the first owner's token
tmp/main &                                    # 127.0.0.1:8080, unless HOST or PORT is set
```

To try it without setting up a database, skip `createdb` and `DATABASE_URL`, and start it with `kit/bin/with-database tmp/main &`.

## An example

Once the service prints `ready`, run this in the same shell. It needs curl 7.82 or later, and a new database, since it uses the first ids.

```sh
api() { curl -s -X "$2" "127.0.0.1:8080$3" -H "Authorization: Bearer $1" ${4:+--json "$4"}; echo; }

# An adviser says that lentils wait 540 days after clopyralid.
api $ADMIN_TOKEN POST /accounts '{"name": "Ada", "role": "adviser"}'
ADA=$(api $ADMIN_TOKEN POST /accounts/2/token | cut -d '"' -f 4)
api $ADA POST /crops '{"name": "lentils"}'
api $ADA POST /treatments '{"name": "clopyralid"}'
api $ADA PUT /waiting-periods '{"after": "clopyralid", "before": "lentils", "days": 540}'

# North is sprayed, and then merged with South.
api $ADMIN_TOKEN POST /plots '{"name": "A1", "acres": 2.5}'
api $ADMIN_TOKEN POST /plots '{"name": "A2", "acres": 4}'
api $ADMIN_TOKEN POST /fields '{"name": "North", "plot_ids": [1], "starts_on": "2020-01-01"}'
api $ADMIN_TOKEN POST /fields '{"name": "South", "plot_ids": [2], "starts_on": "2020-01-01"}'
api $ADMIN_TOKEN POST /fields/1/treatments '{"treatment": "clopyralid", "date": "2026-06-01"}'
api $ADMIN_TOKEN POST /redraws '{"date": "2026-10-01", "retire": [1, 2], "draw": [{"name": "Big", "plot_ids": [1, 2]}]}'

api $ADMIN_TOKEN POST /readiness '{"plot_ids": [1, 2], "crop": "lentils", "date": "2027-04-15"}'
```

The last reply is a report:

| Part | What it says |
|-|-|
| `is_ready` | Whether every plot is clear on that date. Here it's `false` |
| `ready_on` | The first date, from that one on, when every plot is clear. Here it's `2027-11-23`. It's null if no date will do until records or advice are added |
| `acres`, `plot_ids` | What's `clear` (4 acres), `restricted` (2.5) and `unknown` (0). `acres` has the `total` too |
| `restrictions` | Each wait that's running and each crop that's standing, the last to end first: its `reason` (`waiting` or `growing`), `event` (the spraying of North), `clears_on`, `acres` and `plot_ids`. They can overlap, so these acres needn't add up |
| `doubts` | The same for what isn't known. The `reason` is `no_records`, with the `gap` when the plots were in no field, or `no_advice`, with the treatment that has no period before this crop |
| `layouts` | Every field that these plots have been in, oldest first, with the acres that it shares |

## Routes

Send a bearer token with each request. Every role may read the farm's records and ask for reports. Lists take `limit` and `after` (the last page's `next`), and a write that's retried with the same `Idempotency-Key` header isn't done twice.

| Route | Who | Takes |
|-|-|-|
| `POST /readiness` | anyone | `plot_ids`, `crop`, `date` |
| `GET /fields/:id/readiness` | anyone | `?crop=&date=` |
| `POST /fields/:id/approvals` | worker, owner | `crop`, `date`. If some ground isn't clear, it's a 409 with the code `not_ready` and a `report` |
| `GET /approvals/:id` | anyone | It says whether the approval `still_stands`, by today's records and advice, and lists its `sown_plot_ids` |
| `POST /fields/:id/plantings` | worker, owner | `crop`, `date`, and optionally `approval_id` |
| `POST /fields/:id/harvests` | worker, owner | `planting_id`, `date` |
| `POST /fields/:id/treatments` | worker, owner | `treatment`, `date` |
| `GET /events` | anyone | Optionally `plot_id`, `field_id`, and a `kind` of `planting`, `treatment`, `approval` or `harvest`. A plot lists the events that cover it, and a field those that were recorded on it, void or not |
| `POST /events/:id/void` | owner | `reason` |
| `POST /events/:id/restore` | owner | `reason`. If the event isn't void, it's a 409 with the code `not_void` |
| `POST /plots` | owner | `name`, `acres` |
| `PUT /plots/:id/acres` | owner | `acres` |
| `POST /fields` | owner | `name`, `plot_ids`, `starts_on`, and optionally `retired_on`, its first day off the map |
| `POST /redraws` | owner | `date`, the ids to `retire`, and the fields to `draw`, which may be `[]`. This renames, splits and merges |
| `POST /crops` | adviser | `name` |
| `PUT /crops/:id/season` | adviser | `days`, which the crop then shows as `season_days` |
| `POST /treatments` | anyone | `name` |
| `DELETE /crops/:id`, `/treatments/:id` | adviser | It frees the name. If an event or a waiting period has it, that's a 409 with the code `name_in_use` |
| `PUT /waiting-periods` | adviser | `after` (a crop or a treatment), `before` (a crop, or leave it out for every crop), `days`, and `from`, which is `sowing` if it's left out. After a treatment, `harvest` is a 422 `wrong_kind` |
| `DELETE /waiting-periods/:id` | adviser | |
| `GET /plots`, `/fields`, `/fields/:id`, `/crops`, `/treatments`, `/waiting-periods` | anyone | `/fields?date=` is the layout on that day |
| `GET`, `POST /accounts` | owner | `name`, and a `role` of `worker`, `adviser` or `owner` |
| `POST`, `DELETE /accounts/:id/token` | owner | Each ends the account's last token, and `POST` always issues a new one. Account 1's is `ADMIN_TOKEN`, so both are a 409 there: restart with another |
| `GET /healthz` | no token | It says that the process is up, even if the database isn't |

## How ground is judged

A plot is **restricted** while a crop stands on it or a wait is running. Otherwise it's **unknown** if it has had a treatment with no period before the proposed crop, or if it was recently in no field. Any other plot is **clear**, and only clear ground is approved. NOTES.md has the finer rules.

### Seasons and harvests

The adviser gives each crop a **season**, which is 0 days at first, and applies to past events too. On each plot, a planting **ends** on the date of its earliest harvest there. With none, it ends on its date plus its season, as an approval does. Until the day before that, it keeps every crop off the plot, with the reason `growing`. Plots with different ends get separate entries in a report.

A waiting period after a crop runs `from` its `sowing` or its `harvest`. A wait from harvest begins on the sowing's date, and clears its days after the crop's end on that plot.

A harvest covers the plots that its field shares with the planting, whatever has been redrawn since.

- It's a 422 `wrong_planting` unless the id is a planting's, not void, and dated no later than the harvest.
- It's a 409 `nothing_to_harvest` if no shared plot is left to harvest.

### Sowing what was approved

A sowing may name the approval that it carries out. It then takes the approval's place on the plots that they share, and the approval's review doesn't hold it against the approved day.

- It's a 422 `wrong_approval` unless that's an approval of the same crop, not void, sharing a plot, and dated within 30 days of the sowing.
- It's a 409 `not_ready`, with a `report`, unless the whole field is clear on the sowing's date, leaving that approval out. The sowing can still be recorded without the id.

### Ground with no history

Nothing is recorded for a day when a plot was in no field, so it's unknown on that day and for a while after. How long depends on the advice for the crop:

- A crop's advice is **incomplete** while any treatment on the farm's list, used or not, has no period before it, or while no period at all comes before it. A period before every crop counts, and so does one of 0 days.
- If it's incomplete, a day with no records matters for 730 days, or for the longest period before that crop if that's longer. So a field that starts on 2027-01-01 is ready on 2028-12-30, which is 730 days after its last day without records.
- If it's complete, that day matters only for the longest period before the crop.
- A period from harvest is as long as its days plus the earlier crop's season. Seasons add no other doubt, so a crop that an earlier tenant left standing isn't allowed for.

This goes for reports, approvals and reviews, however old the approval. Adding a treatment to the list can therefore hold up new ground until the adviser gives it a period, or removes it. That ends a doubt, and not a restriction.

## Changing the records

### Voiding and restoring an event

An owner can void any event that was a mistake, and it then counts for nothing. If the void was the mistake, they can restore the event. A restored event keeps its id, date, field and author, and counts as if it had never been voided. So a planting gets back those of its harvests that aren't void. It shows a `restore_reason` in place of its `void_reason`. This can be done any number of times: only the latest reason is shown, and the others stay in the database.

**An approval is only restored if its ground is still free,** since nothing kept that for it while it was void. This goes by its plots where no sowing names it. A sowing of its crop on its day isn't held against it, but a second approval is. Its date may have passed. If it's refused it stays void, even if it had stopped standing before it was voided.

- It's a 409 `not_clear` if a plot is restricted or unknown on the approved day, or another crop stands there in its season. `GET /events` lists what has been recorded or approved since.
- It's a 409 `upsets_approval` if its season or wait would reach another approval.

### Drawing a field over earlier work

A new field, whether added or drawn in a redraw, is a 409 `partly_covered` if a planting or a treatment is dated on one of its days and covers some of its plots but not all. Nothing could tell whether the rest had it too. Nothing is saved, and the message gives the earliest such event's id and date. Void events, approvals and harvests don't count.

You can go on in either of two ways:

- Date the change after the event.
- Void the event, and then redraw. After that, record it again if it covered the whole new field, or restore it if it covered only its own plots.

### Correcting a plot's acres

An owner can correct a plot's acres. Every field and report then uses the new figure, for any date, and the plot keeps its history.

## Limits

### Ground can be called clear when it isn't

- **An overdue crop is taken to be off.** Once its season has passed with no harvest recorded, its ground can be called clear and approved, even if the crop is still there. A crop whose season was never set is off on the day that it's sown.
- **Nothing can tell what ground with no history has really had.** It can be called clear while something that lasts longer than the days above is still in the soil. Complete advice covers only the treatments on the farm's list, and not others that an earlier tenant used, or a crop that they left standing. There's no least wait, so if that advice is all for 0 days, a new field is clear on its first day.
- **A new plot is always taken to be other ground.** So don't swap one in to correct a plot's acres. It has none of the old one's plantings or treatments, and in a field that's dated back it can be called clear.
- **A void event restricts nothing.** If you void a spraying in order to redraw a field, its ground reads as clear until you record it again or restore it.

### An approval holds only when it's given

- **Nobody is told when it stops standing.** A treatment or new advice is accepted after an approval, so read its review before sowing. The review speaks only of the approved day, and a spraying after that doesn't show in it.
- **A void can leave two crops approved on one plot.** Voiding a sowing brings back the approval that it named, even if another crop has been approved there since. There's no warning, and only one of the two reviews may show the clash.
- **A void approval can't always come back.** Restoring it is refused if a spraying has overtaken it, or if its crop was sown on another day without naming it, and stands in its season. Once its day has passed, it can't be entered again either.

### Requests and reports have a greatest size

- A plot has up to 100,000 acres, to four decimal places. A field has up to 10,000 plots, and a redraw 1,000 new fields. A period or a season lasts up to 36,500 days. A name has up to 100 characters, a reason 1,000, and a request 1 MiB.
- There's no quota on history. A report lists the plots under each restriction and doubt, so on 10,000 plots it runs out of memory (507) at about 1,000 of those for each plot. It runs out of time (503) at about 25,000 events for each, and events after its date take up to twice as long. An approval then fails too, with a 500 if it's out of memory. Fewer plots can still be asked about.

## Upgrading

Stop every older build before you start a new one, since nothing else stops it. The new build brings the database up to date as it starts.

- A build from before restores takes a restored event to be void, so it can approve restricted ground. It won't start again on the upgraded database.
- A build from before `partly_covered` doesn't refuse such a field, and any that it has saved stay on the map.

## What's proved, and what's tested

The numbers are those of the rules in NOTES.md. A proof starts from the history that was read from the database, and covers each call that returns. It can't see what a SQL statement does.

**Proved of a report,** from either readiness route or a refused approval:
- A plot is restricted exactly when a crop stands there, or is approved to, or one of its waiting periods is running. That goes by each planting's end on that plot, and leaves out an approval where it has been sown.
- A plot is clear exactly when it isn't restricted and no records or advice are missing (4). The report says `is_ready` exactly when every plot is clear.
- The clear, restricted and unknown acres are those of the plots in each state, and add up exactly to the area of all the plots (3).
- Every plot is clear on `ready_on`, and on no earlier day from the proposed date on. If that's null, no date will do (5).
- While a crop's advice is incomplete, a plot is only called clear or ready on a day if it was in a field on each of the 730 days that end then (4). And if it's called clear, no treatment on the farm's list could be holding the crop back from one of those days that has no records.
- For each plot, every running wait, standing crop, treatment without advice and recent gap in the records is found, and nothing else is blamed. Each has the right event or the whole gap, and ends on the right day. Gathering them into `restrictions` and `doubts` is only tested.

**Proved of restrictions,** while the periods and seasons stay the same and nothing is voided:
- Redrawing fields drops or shortens no wait, and a standing crop keeps its exact dates (1). The proof takes it that a redraw only changes fields' dates and adds fields with no events. The compiler and the database hold it to that, as below.
- A restriction on a plot is shortened only by a harvest or a sowing that names its event and covers that plot (7).

**Proved of acres:** given the same history, other acres for the same plots change no plot's state, and not `ready_on` (11).

**Proved of an approval,** by what's read in the transaction that saves or restores it:
- It's only saved if each of its field's plots is clear for that crop on that day (2, 4). No recorded planting or treatment there, of any date, has a wait left to run. No other crop stands there, or is approved to, on its day or in its season (8). Its own season and wait reach no other approval that's still unsown there.
- It's refused as `not_ready` only if some plot isn't clear.
- It's only restored if each of its unsown plots is clear on its day, no other crop stands there in its season, and it holds back no other approval there (2, 4, 8). A sowing of its crop on its day isn't held against it.
- A sowing that names it is only saved if each plot of the sown field is clear on the sowing's date, leaving out just that approval.

That's only so at the time. Recording, voiding or restoring another event, or changing the advice, can make an approval clash later, and isn't refused for that.

**Proved of an approval's review,** for the plots that it reads:
- It only `still_stands` if the approval isn't void and `ready_on` is the approved day.
- On `ready_on`, no wait is running and no crop stands, apart from the approved planting itself. NOTES.md says which records count as that planting.
- Its report keeps the rule about 730 days of records (4).

**Checked by the compiler,** which takes each function in src/access.stet to be the only way to write to its table:
- The redraw route adds no event, voids none and changes no period or season (1).
- Only the owner's void route voids an event, only the adviser's two routes for periods change one, and only the route for seasons sets one (7). So removing a name does none of those (7), though the database drops a removed crop's season.
- Only the owner's restore route restores an event, and it adds no event and voids none (9).
- The route for acres writes no field, event, name, period or season (11).
- A field gets plots only in the function that draws it.
- A signed-in route takes one of that file's callers.

**Checked at run time:**
- By the database, on every write: no plot is in two fields on one day (6), no field loses a plot or gains a day, no event, void or restore is changed or deleted (1, 7, 9), an event's voids and restores take turns, no crop or treatment is changed, or removed while an event or a period names it (7), a harvest names a planting of its crop that's no later, a sowing names only an approval of its crop, and the admin's account isn't changed.
- On every report and approval: the plots that were read are exactly those that were asked for.

**Only tested, against a diary.** The diary is a plain model of the farm, which shares no code with the service. These are compared with it:
- All the SQL, and turning its rows into a history. That covers saving records, finding a crop by its name, listing a field's plots or an approval's unsown ones, and reading events, periods, seasons and treatments. It also decides which events are void. So it's only tested that a restored event counts as it did, and that no other comes back with it (9).
- A report's `restrictions`, `doubts` and `layouts`, and its JSON.
- The rest of a review: that it reads all of the approval's plots, that a treatment without advice stops it standing, and that a good approval does stand, even once it's sown.
- That a valid request is accepted, and that a wrong harvest or `approval_id` is refused.
- That a partly covered field is refused (10), and that a plot lists just the events that cover it (12).
- The report that comes with a refused sowing.

The diary follows random runs of fields, redraws (backdated ones too), plantings, treatments, approvals, sowings that name them, harvests, voids, restores, corrected acres, changed seasons, changed or deleted periods, and added or removed names. It predicts which requests are refused, each plot's list of events, and every part of each report apart from the names of fields and the details of an event beyond its id and date. Its runs are too short for the 30-day limit, which has a test of its own.

**Only tested, case by case:** signing in, roles, races and retries, upgrading an older database, and that a write is refused if its token ended while it was on its way.

**Only tested, by scripts:** speed on large farms.
- test/largest_farm.py runs a field of 10,000 plots with 40 years of history, on which a report has taken up to two seconds. It prints the times, and sets no limit on them.
- test/many_treatments.py asks about days before, among and after 1,800 treatments of such a field.
- The scripts in slow/ are run by hand. many_layouts.py adds 12,000 fields to the 40 years, and many_harvests.py adds 1,000 harvests. many_plots.py expects a redraw of 1,000 strips to take under 5 s on a farm of 200,000 plots.

To check the proofs, run `stet prove --thorough`. To run the tests and the scripts in test/, run `stet test --thorough --scripts`.
