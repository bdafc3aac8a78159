# Notes

## Open questions
The spec is silent on these. Each says what the service does today.

- **What makes ground unknown?** Two things. A plot was in no field on some recent day, so nothing could be recorded on it. ("Recent" is within the longest waiting period before the proposed crop.) Or it had a treatment for which the adviser has entered no period before that crop. Unknown ground is never approved.
- **Are a field's records complete?** They're taken to be, from its first day. So dating a field back to 2020 says that everything done on it since 2020 has been entered.
- **Does a wait between crops run from sowing or from harvest?** From sowing, since the spec records no harvests. The adviser has to count the growing season in. Two crops with no period between them need no wait, even on the same day.
- **What if a worker sowed without approval?** It's recorded all the same, since the soil has had it. Recording a planting doesn't approve it.
- **Does an approved planting count before it's sown?** Yes, from its date, until it's voided.

## Rules that must always hold
1. Renaming, splitting or merging a field never clears a restriction.
2. A planting is approved only when every plot in it has finished all its waiting periods.
3. Clear, restricted and unknown acres add up exactly to the field's area.
4. Ground whose history we don't know is never called clear.
5. The whole field can be sown on the first date that's reported, and on no day between the proposed date and that one.
6. No plot is in two fields on the same day.
7. History is never lost: only the adviser changes a waiting period, and only an owner voids a record, which stays on file.
