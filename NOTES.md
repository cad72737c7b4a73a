# Notes

## Open questions
The first four let staff tilt or misread a trial, so settle them before relying on a result.
- **Until when may staff withdraw a client?** Here, until a chip is reported or the deadline passes. So a technician who sees a chip in the salon before it's reported can drop that client, and so can one who dislikes "both lasted". The alternative is only on day 0, and after that only the client could leave.
- **Should a withdrawn enrollment keep its turn?** Here it does, since the brief says that the coat alternates with each enrollment. So by withdrawing a client and enrolling them again, staff can pick their coats, and even put one coat on every counted dominant hand. The roster shows the withdrawals, and the score doesn't. The alternative is for a client who is enrolled again to keep their first coat on the dominant hand.
- **May a former technician be enrolled?** Here they may, once they're made a client, even in a trial whose roster they've seen. They can then work out their coats from their place in line. The alternative is to record who has been on the staff, and keep them out of the trials that existed then.
- **Will the owner stop a trial as soon as a lead looks clear?** The "1 time in 20" is for one look at the score. For two equal coats, someone who looks after every win sees "clearly ahead" at some point in 13% of trials by 30 wins, and 23% by 100. The alternatives are to fix the number of clients beforehand, or to ask for a larger lead.
- **Is "still perfect" on the very day that the other hand chipped a win?** Here it isn't. Reports go by the day, so the hand has to be confirmed on a later one. The client is told to check again tomorrow.
- **If both hands chip, does the later one win?** Here it does. To say that a hand *first* chipped on day 8 is to confirm that it was intact until then. Chips on the same day are a tie.
- **What makes a report final?** The brief doesn't say. Here the client does, once both hands are reported. If they don't, it becomes final as it stands a week after their last day.
- **Can a client work out their coats?** Not from the app. But strict alternation means that someone who has finished could tell a friend who was enrolled right after them, and so could a technician.

## Rules that must always hold
Who may do what:
- Only the owner sets up, changes, stops or deletes a trial, and gives out roles.
- Only technicians and the owner enroll clients, and see who is in a trial.
- A client sees their own reports, and never another client's name.
- Only the client says how their own hands are doing.

Keeping the result fair:
- The coat on the dominant hand alternates with each enrollment, even simultaneous ones, and the other hand gets the other coat.
- An enrollment is never deleted or renumbered, and its client, dominant hand and date never change.
- A trial has two coats with different names, and a real time zone.
- A trial's coats, length and time zone don't change once someone is enrolled.
- Clients aren't shown which coat is on which hand, or any of the trial's results, until their report is final. No mail or refusal depends on their coats or their turn.
- Staff know the coats, so they can't be enrolled, and a client with an open report can't be made staff.
- Staff can't withdraw a client who has reported a chip, or disable one whose report is open.
- Nobody reports on a day that hasn't come, or that's after the trial's last day.
- A client can't make their report final until both hands are reported.
- Once its deadline has passed, a report counts as it stands, even if the server hasn't marked it final yet.
- A final report never changes, and neither does a withdrawn one.

Counting:
- A hand wins only if it was confirmed intact after the other chipped.
- Only final reports are tallied, and each client counts once in a trial.
- A client wears one pair of coats at a time.

## Other rules
- Nobody is enrolled unless the technician confirms that they've agreed, and they're asked again if the owner has changed the trial meanwhile. A client can withdraw until their report is final.
- A coin toss decides which coat goes on the first client's dominant hand.
- Day 0 is the day of enrollment. Days go by the salon's time zone, which the owner gives with the trial. A trial follows each client for 3 to 42 days.
- A client can correct either hand until the report is final.
- A withdrawn enrollment keeps its turn in the alternation, isn't counted, and never shows the client its coats. That client can be enrolled again, which is how a wrong dominant hand is put right. That starts a new day 0, and the coats may be the other way round, so their nails have to match the new card.
- A chip on a client's last day can't give the other hand a win, since there's no later day to confirm it on.
- A client who has finished sees the trial's other final reports and its score, with no names, and not in order of enrollment.
- A lead is called clear when two equally good coats would give one that large less than 1 time in 20. Clients with no winner don't affect that.
- Those who are already enrolled go on reporting after the owner stops enrollment.
- A trial can be deleted only while nobody has been enrolled.
- A client who hasn't chosen a password is mailed a new invitation when they're enrolled, and with each reminder, so they can get in for as long as their report is open. Only the newest link works.
- A client with an open report is mailed a reminder at 18:00 on every third day, then on their last day, and once more three days later. One before the last day is skipped if they've reported on that day, and it covers each hand that hasn't chipped. One that can't be sent is replaced by the next.
