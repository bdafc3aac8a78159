# Reviews

## 2027-01-08, of 575d237

**No bug found.**

### What was tried
All of it was against the built service, on Postgres.
- 200 random farms of 70 steps each, beside a separate model: redraws, approvals, sowings, harvests, voids, restores and changed advice. Every refusal agreed, as did 14,000 reports and 12,000 reviews.
- Odd names, reasons, acres and dates (years 1 and 9999), misspelled and repeated JSON keys, and paging through ties.
- No token, a wrong token and each role, on 21 routes.
- Races across two copies of the server, 40 times each: approvals, a restore against an approval, fields, redraws, voids, restores, harvests, named sowings and one `Idempotency-Key`. One write won each time. Killing the server during 800 retried writes lost none and doubled none.
- A field of 10,000 plots, redrawn over 100 times, and one with 40 years of history that was approved while others wrote. Reports and approvals took under 2 s, and redraws up to about 5 s.

### For the owner to decide
README.md or NOTES.md allows each of these, but they could hurt. Each was seen on 2027-01-08. Wheat's season is 300 days, canola's 110 and lentils' 0, and lentils wait 540 days after clopyralid.

1. **Correcting a boundary doesn't carry a spraying to the added ground.** North is A (100 acres) and South is B (60). Record clopyralid on North on 2026-06-01. Then redraw both on their first day, as NOTES.md advises, to say that North was always A and B. B is still clear for lentils on 2027-04-15, though the map now puts it in North on the day of the spraying. Should such a redraw warn, or be refused?
2. **A crop that's still in the ground can be approved over.** With wheat sown on 2026-03-01 and no harvest, lentils are approved for today. A crop whose season was never set is off at once: wheat is approved on the day that peas were sown. Should a missing harvest or season be a doubt?
3. **New ground can be clear on its first day.** If the farm's one treatment has a period of 0 days before wheat, wheat is approved today on a field that starts today. Nothing is known of what the last tenant sprayed or left standing. Should there be a least wait?
4. **Some approvals can't be restored, though the ticket makes no exception.** This is the open question in NOTES.md. Approve canola for today, and record its sowing for the next day without `approval_id`. The review says that it `still_stands`. Void it, and restoring it at once is a 409 `not_clear`, saying "Another crop stands on its ground" of its own sowing. An approval that a spraying has overtaken is refused too. Once its day has passed, it can't be entered again either.
5. **A void can leave two crops approved on one plot, with no warning.** Approve canola for 2027-01-28, sow it on 01-03 naming that approval, harvest it on 01-08, and approve wheat for 01-18. Void the sowing, and the canola's approval counts again, within the wheat's season. The wheat's review still stands, and only the canola's shows the clash.

The owner has already settled that a review keeps to the approved day, so a later spraying doesn't stop it standing.
