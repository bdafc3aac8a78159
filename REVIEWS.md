# Reviews

## 2027-01-08, of 575d237

**No bug found.**

### What was tried
All of it was against the built service, on Postgres.
- 200 random farms of 70 steps each, beside a separate model: redraws, approvals, sowings, harvests, voids, restores and changed advice. Every refusal agreed, as did 14,000 reports and 12,000 reviews.
- Odd names, reasons, acres and dates (years 1 and 9999), misspelled and repeated JSON keys, and paging through ties.
- No token, a wrong token and each role, on 21 routes.
- Races across two copies of the server, 40 times each: approvals, a restore against an approval, fields, redraws, voids, restores, harvests, named sowings and one `Idempotency-Key`. One write won each time. Killing the server during 800 retried writes lost none and doubled none.
- A field of 10,000 plots, redrawn over 100 times, and one with 40 years of history that was approved while others wrote. Reports and approvals took under 2 s, and redraws up to about 5 s.

### For the owner to decide
README.md or NOTES.md allows each of these, but they could hurt. Each was seen on 2027-01-08. Wheat's season is 300 days, canola's 110 and lentils' 0, and lentils wait 540 days after clopyralid.

1. **Correcting a boundary doesn't carry a spraying to the added ground.** North is A (100 acres) and South is B (60). Record clopyralid on North on 2026-06-01. Then redraw both on their first day, as NOTES.md advises, to say that North was always A and B. B is still clear for lentils on 2027-04-15, though the map now puts it in North on the day of the spraying. Should such a redraw warn, or be refused?
2. **A crop that's still in the ground can be approved over.** With wheat sown on 2026-03-01 and no harvest, lentils are approved for today. A crop whose season was never set is off at once: wheat is approved on the day that peas were sown. Should a missing harvest or season be a doubt?
3. **New ground can be clear on its first day.** If the farm's one treatment has a period of 0 days before wheat, wheat is approved today on a field that starts today. Nothing is known of what the last tenant sprayed or left standing. Should there be a least wait?
4. **Some approvals can't be restored, though the ticket makes no exception.** This is the open question in NOTES.md. Approve canola for today, and record its sowing for the next day without `approval_id`. The review says that it `still_stands`. Void it, and restoring it at once is a 409 `not_clear`, saying "Another crop stands on its ground" of its own sowing. An approval that a spraying has overtaken is refused too. Once its day has passed, it can't be entered again either.
5. **A void can leave two crops approved on one plot, with no warning.** Approve canola for 2027-01-28, sow it on 01-03 naming that approval, harvest it on 01-08, and approve wheat for 01-18. Void the sowing, and the canola's approval counts again, within the wheat's season. The wheat's review still stands, and only the canola's shows the clash.

The owner has already settled that a review keeps to the approved day, so a later spraying doesn't stop it standing.

## 2027-01-08, a second review, of af77625

**Two bugs, both small.** Neither loses data or calls the wrong ground clear. The seasons and periods are those of the review above.

### Bugs
1. **A plot's events include a harvest that didn't cover it.**
   - Input: East is plot A and West is plot B, from 2020-01-01. Sow wheat on East on 2025-09-20, and on West on 2025-10-20. Merge them into Whole on 2026-07-01, and harvest East's planting on Whole on 2026-07-05. Then call `GET /events?plot_id=` with B's id.
   - Right answer: only West's planting. README.md says that a harvest covers the plots that its field shares with the planting, which here is A alone.
   - What it did: it listed West's wheat and then the wheat harvest, so B reads as harvested. Only the harvest's `planting_id` shows otherwise. A report on B for 2026-07-10 rightly has the wheat `growing` until 2026-08-16. A plot that was never sown gets the harvest too.
2. **On a very large farm, a redraw within the limits times out, and so do its retries.**
   - Input: add 200,000 plots, as 20 fields of 10,000 from 2020-01-01, and wait a minute. Split the first field into 1,000 strips of 10 plots on 2024-01-01. Then retire those strips on 2025-01-01, and draw the same 1,000 again.
   - Right answer: a 201 in a few seconds. NOTES.md allows 10,000 plots in a field and 1,000 fields in a redraw, and has no limit on a farm's plots. Such a redraw takes about 4 s on a farm of 10,000.
   - What it did: the split was a 503 after 30 s, and took 26 s when retried. The second redraw was a 503 after 30 s on all four tries, over five minutes, and saved nothing. After an `analyze` by hand in Postgres, it took 2.6 s. With 120,000 plots it failed two times out of three.

### What was tried
All of it was against the built service, on Postgres, and apart from the above it was right.
- Upgrading a database from the builds before seasons and before restores, with two new copies starting at once. Reports, old voids, tokens, cursors and idempotency keys carried over, and the old builds wouldn't start again.
- A dump and restore, and a database role with another time zone, date style and isolation level.
- Cutting the database's connections about 1,200 times during 1,800 retried requests, which lost no write and doubled none, and a short outage.
- Repeating an `Idempotency-Key` after the row had been changed or removed, from another account, and on a refused approval.
- README.md's example as it's written, names that look like numbers, JSON or URL syntax in a query string, odd filters, and one list's cursor in another.
- Merging 10,000 fields at once (6 s), redrawing 150,000 plots at once (12 s), 300,000 events loaded by SQL with voids among them (under 1 s), and 16 of the largest reports at once (a worker's write waited up to 3 s).

### For the owner to decide
The five above still stand, and these are new.

6. **Correcting a plot's acres loses its history.** Plots can't be changed, so one entered as 1,000 acres for 100 has to be replaced. Spray it with clopyralid on 2026-06-01, add the right plot, and swap it in by redrawing the field on its first day, as NOTES.md advises. Lentils on 2027-04-15 were refused before, and are now approved on the same ground. Should an owner be able to correct acres?
7. **An old build that's left running approves restricted ground.** README.md says to stop it, but nothing makes it stop. After a spraying was restored through the new build, the old one approved lentils there for 2027-04-15.
8. **The memory limit is reached in a way that NOTES.md doesn't give.** On 10,000 plots with 1,800 weekly treatments from 1987, each with a wait of one day, a report for 1986-04-15 is a 507, though nothing restricts that day. With 1,600 it works, as does a report for 2027. The limit that NOTES.md does give is right, but an approval that passes it gets a 500 that says "it may have been done".
