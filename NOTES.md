# Notes

## Open questions
None.

## Rules that must always hold
README.md and the code's comments refer to these by number.

1. Renaming, splitting or merging a field never clears a restriction. It never frees ground under a standing crop, or moves that crop's end.
2. A planting is approved only when every plot in it has finished all its waiting periods.
3. Clear, restricted and unknown acres add up exactly to the field's area.
4. Ground whose history we don't know is never called clear, or approved. While a crop's advice is incomplete, that's any plot that wasn't in a field on each of the 730 days that end on the proposed date.
5. The whole field can be sown on the first date that's reported, and on no day between the proposed date and that one.
6. No plot is in two fields on the same day.
7. A restriction can be cut short in only these ways: the adviser changes a period or a season, an owner voids an event, which stays on file, a harvest is recorded or restored, or a sowing that names an approval is. The last two shorten only the named event's restrictions, and only on their own plots. Removing a name ends no wait, and never removes or changes an event or a period.
8. A planting is never approved on a plot where another crop stands, or is approved to stand, on its date or during its season.
9. Only an owner can restore an event. It then counts exactly as if it had never been voided, and no other event changes.
10. A field is never put on the map for a day on which a planting or a treatment that isn't void covers only part of it, even if the two requests arrive together.
11. Correcting a plot's acres never changes which plots are clear, restricted or unknown, or when they're ready.
12. A plot's list of events has exactly those that cover it.

## Other rules
These are the ones that neither SPEC.md nor README.md gives.

### Waits
- A wait of 30 days from 1 June restricts 1 to 30 June. An event doesn't restrict the days before it.
- If a crop has its own period and there's also one for every crop, both have to finish. A period of 0 days says that a treatment is safe. Two crops with no period between them need no wait, so one can be sown on the day that the other ends.
- A new or changed period applies to past events too. The earlier values of a period, a season or a plot's acres aren't kept.
- A plot that's both under a restriction and in doubt counts as restricted.

### The map
- A field's records are taken to be complete from its first day. So dating a field back to 2020 says that everything done on it since 2020 has been entered.
- A redraw may drop plots, or take in ones that are in no field. Its new fields come back in the order that they were sent. They retire when the old ones would have, so those have to agree (`retirements_differ`). To correct a field, redraw it on its first day.
- A `partly_covered` refusal names the earliest such event on any of a redraw's new fields, and the lowest id on a tie. Each event is judged alone, so two that cover a field between them still refuse it. So does a restored one, even if the field is only being renamed.

### Events
- An event's field has to be on the map that day, and any event but a harvest covers all of it. It stays on those plots even if a split or a rename is later dated before it.
- Plantings, treatments and harvests can't be dated in the future, nor approvals in the past. A date counts as today's if it's today in any time zone, except that an approval can't be dated before a planting or a treatment that's recorded on any of its plots.
- A sowing that names no approval is recorded whatever is on the ground. One that names an approval is recorded even if its season reaches the next approval, which then no longer stands. Recording a sowing doesn't approve it, or end a crop that's standing there.
- A harvest also covers shared plots that already have one, and counts there if it's the earlier, or once the other is voided. To correct its date, void it and record it again.
- A harvest, or a sowing that names an approval, is checked in this order: a date in the future, the event that it names, whether the field is on the map, and then the ground.
- Voiding a planting leaves its harvests listed, though they count for nothing. Voiding an approval leaves its sowings in force, and in its `sown_plot_ids`.
- A planting, a treatment or a harvest is restored whatever has happened since. That includes a harvest whose planting is void or has been harvested again, and a sowing whose approval is void or whose ground is no longer clear.

### Approvals
- An approved planting counts from its date, sown or not, until it's voided or a sowing names it. Several sowings may name it. If the crop is sown on another day without naming it, or not at all, an owner should void the approval.
- An approval is refused (`upsets_approval`) if its own season or wait would still be running on the day of another approval, on any of its plots where no sowing has taken that one's place. `ready_on` speaks only of the ground, so an approval for that day can still be refused in this way.
- A review speaks only of the approved day, on sown plots too. So a spraying after that day doesn't stop the approval standing, and one between an early sowing and that day can. To sow late, ask about the new date.
- In a review, sowings that name the approval, and sowings and approvals of its crop on its day, count as the same planting, and don't restrict it. They do count toward any later `ready_on`, which supposes that only this approval is voided.

### Names and accounts
- Plots' names are unique, and so are crops' and treatments' together, ignoring case and outer spaces. Fields may share a name.
- A plot can't be renamed or removed, and a crop or a treatment can't be renamed or change its kind. Approvals and void events keep a name in use, and a deleted period doesn't. If a removal and a first use arrive together, one succeeds, and the other is refused as if it had come second.
- Only a crop shows `season_days`, and an event shows `planting_id` or `approval_id` only if it has one.
- Roles are separate, but people needn't be: an owner can issue a token for anyone's account, and use it.
- When a token is ended, its requests that are still on their way get 401. One whose transaction had begun may finish, as if it had come first.
