# What This Ground Can Grow

A farm planning service, over HTTP and on Postgres. Fields are made of small permanent plots, and what's sown or sprayed on a field stays with its plots however the boundaries move. Propose a crop for any set of plots, and it reports which acres are clear, restricted or unknown, the events responsible, and the first date when all of it can be sown.

## Running it

Build it with `stet build`. It needs Postgres 14 or later, and one database holds one farm.

    export DATABASE_URL=postgres://localhost/farm
    export ADMIN_TOKEN=$(openssl rand -hex 16)    # the first owner's token
    tmp/main &                                    # 127.0.0.1:8080, unless HOST or PORT is set

## An example

```sh
api() { curl -s -X "$2" "127.0.0.1:8080$3" -H "Authorization: Bearer $1" ${4:+--json "$4"}; echo; }

# An adviser says that lentils wait 540 days after clopyralid.
api $ADMIN_TOKEN POST /accounts '{"name": "Ada", "role": "adviser"}'
ADA=$(api $ADMIN_TOKEN POST /accounts/2/token | cut -d '"' -f 4)
api $ADA POST /crops '{"name": "lentils"}'
api $ADA POST /treatments '{"name": "clopyralid"}'
api $ADA PUT /waiting-periods '{"after": "clopyralid", "before": "lentils", "days": 540}'

# North is sprayed, and then merged with South.
api $ADMIN_TOKEN POST /plots '{"name": "A1", "acres": 2.5}'
api $ADMIN_TOKEN POST /plots '{"name": "A2", "acres": 4}'
api $ADMIN_TOKEN POST /fields '{"name": "North", "plot_ids": [1], "starts_on": "2020-01-01"}'
api $ADMIN_TOKEN POST /fields '{"name": "South", "plot_ids": [2], "starts_on": "2020-01-01"}'
api $ADMIN_TOKEN POST /fields/1/treatments '{"treatment": "clopyralid", "date": "2026-06-01"}'
api $ADMIN_TOKEN POST /redraws '{"date": "2026-10-01", "retire": [1, 2], "draw": [{"name": "Big", "plot_ids": [1, 2]}]}'

api $ADMIN_TOKEN POST /readiness '{"plot_ids": [1, 2], "crop": "lentils", "date": "2027-04-15"}'
```

The last reply is a report:

| Part | What it says |
|-|-|
| `is_ready` | Whether every plot is clear on that date. Here it's `false` |
| `ready_on` | The first date, from that one on, when every plot is clear. Here it's `2027-11-23`. It's null if no date will do until records or advice are added |
| `acres`, `plot_ids` | What's `clear` (4 acres), `restricted` (2.5) and `unknown` (0). `acres` has the `total` too |
| `restrictions` | Each wait that's running, the last to end first: its `event` (the spraying of North), `clears_on`, `acres` and `plot_ids`. Waits can overlap, so these acres needn't add up |
| `doubts` | The same for what isn't known. The `reason` is `no_records`, with the `gap` when the plots were in no field, or `no_advice`, with the treatment that has no period before this crop |
| `layouts` | Every field that these plots have been in, oldest first, with the acres that it shares |

## Routes

Send a bearer token. Every role may read the farm's records and ask for reports. Lists take `limit` and `after` (the last page's `next`), and a write that's retried with the same `Idempotency-Key` header isn't done twice.

| Route | Who | Takes |
|-|-|-|
| `POST /readiness` | anyone | `plot_ids`, `crop`, `date` |
| `GET /fields/:id/readiness` | anyone | `?crop=&date=` |
| `POST /fields/:id/approvals` | worker, owner | `crop`, `date`. If some ground isn't clear, it's a 409 with the code `not_ready` and a `report` |
| `GET /approvals/:id` | anyone | It says whether the approval `still_stands`, by today's records and advice |
| `POST /fields/:id/plantings` | worker, owner | `crop`, `date` |
| `POST /fields/:id/treatments` | worker, owner | `treatment`, `date` |
| `GET /events` | anyone | Optionally `plot_id`, `field_id`, and a `kind` of `planting`, `treatment` or `approval` |
| `POST /events/:id/void` | owner | `reason` |
| `POST /plots` | owner | `name`, `acres` |
| `POST /fields` | owner | `name`, `plot_ids`, `starts_on`, and optionally `retired_on`, its first day off the map |
| `POST /redraws` | owner | `date`, the ids to `retire`, and the fields to `draw`, if any. This renames, splits and merges |
| `POST /crops` | adviser | `name` |
| `POST /treatments` | anyone | `name` |
| `PUT /waiting-periods` | adviser | `after` (a crop or a treatment), `before` (a crop, or leave it out for every crop), `days` |
| `DELETE /waiting-periods/:id` | adviser | |
| `GET /plots`, `/fields`, `/fields/:id`, `/crops`, `/treatments`, `/waiting-periods` | anyone | `/fields?date=` is the layout on that day |
| `GET`, `POST /accounts` | owner | `name`, and a `role` of `worker`, `adviser` or `owner` |
| `POST`, `DELETE /accounts/:id/token` | owner | Each ends the account's last token, and `POST` always issues a new one |
| `GET /healthz` | no token | |

NOTES.md has the finer rules, and the questions that the spec leaves open.

## What's proved, and what's tested

**Proved,** for any history that has been read from the database, whenever the calculation returns:
- A plot is restricted exactly when one of its waiting periods is running, and clear exactly when none is and no records or advice are missing. A restricted plot has an event to blame, and each one that's blamed was on that plot and began a wait that's still running.
- Clear, restricted and unknown acres add up exactly to the area of the field's plots.
- Every plot is clear on the first date, and on no earlier day from the proposed date on.
- Adding fields and changing their dates clears no restriction, so long as the old fields keep their plots and events.
- An approval is saved only if every plot that was read for its field, in the same transaction, is clear for that crop on that day.

**Checked by the database, on every write:** no plot is in two fields on one day, no field loses a plot, and no event is changed or deleted.

**Only tested:** reading the right plots and history, and turning the result into a report, which are both compared with a plain diary for each plot; that a redraw does no more than retire and add fields; that an approval doesn't upset a later one; reviewing an approval; roles, races and retries. A script runs a field of 10,000 plots with 40 years of history, on which a report takes under a second.
