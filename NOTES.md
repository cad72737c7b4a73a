# Notes

## Open questions
- **Has a technician left the staff once they're disabled?** Here they haven't, until they're made a client. So they're also kept out of the trials that were set up while they were disabled, which they couldn't have seen. The alternative is to count from when they were disabled.

## Rules that must always hold
Who may do what:
- Only the owner sets up, changes, stops or deletes a trial, and gives out roles.
- Only technicians and the owner enroll clients, and see who is in a trial.
- A client sees their own reports, and never another client's name.
- Only the client says how their own hands are doing.

Keeping the result fair:
- The coat on the dominant hand alternates with each enrollment, even simultaneous ones, and the other hand gets the other coat.
- An enrollment is never deleted or renumbered, and its client, dominant hand and date never change.
- A trial has two coats with different names, and a real time zone.
- A trial's coats, length and time zone don't change once someone is enrolled.
- Clients aren't shown which coat is on which hand, or any of the trial's results, until their report is final. No mail or refusal depends on their coats or their turn.
- Staff know the coats, so they can't be enrolled, and a client with an open report can't be made staff.
- Nobody is enrolled in a trial that they could have seen as staff. That's any trial that was set up before they last stopped being a technician or an owner.
- On day 0, staff may withdraw a client who has reported no chip. From day 1, only the client can withdraw a report that has anything in it. That binds the owner too.
- Staff can't disable a client whose report is open.
- Nobody reports on a day that hasn't come, or that's after the trial's last day.
- A client can't make their report final until both hands are reported.
- Once its deadline has passed, a report counts as it stands, even if the server hasn't marked it final yet.
- A final report never changes, and neither does a withdrawn one.

Counting:
- A hand wins only if it was confirmed intact after the other chipped.
- Only final reports are tallied, and each client counts once in a trial.
- A client wears one pair of coats at a time.

## Other rules
- Nobody is enrolled unless the technician confirms that they've agreed, and they're asked again if the owner has changed the trial meanwhile. A client can withdraw until their report is final.
- A coin toss decides which coat goes on the first client's dominant hand.
- Day 0 is the day of enrollment. Days go by the salon's time zone, which the owner gives with the trial. A trial follows each client for 3 to 42 days.
- A client can correct either hand until the report is final.
- The client makes their report final. If they don't, it becomes final as it stands a week after their last day.
- "Still perfect" on the day of the other hand's chip isn't a win. If both hands chip, the later one wins, and chips on the same day are a tie.
- When staff may not withdraw a client, the card has no button for it, and an attempt is refused with the reason.
- A withdrawn enrollment keeps its turn in the alternation, isn't counted, and never shows the client its coats. That client can be enrolled again, which is how a wrong dominant hand is put right. That starts a new day 0, and the coats may be the other way round, so their nails have to match the new card.
- The staff's results for a trial say how many enrollments were withdrawn, by anyone, and how many of the open and final ones have each coat on the dominant hand. Clients are shown neither.
- Former staff aren't offered at the desk of a trial that they could have seen, and an attempt is refused with the reason and takes no turn. Later trials are open to them. An invitation to the staff doesn't count if they were made a client before accepting it.
- Friends may work out their coats between them, as when one who has finished tells one who was enrolled next.
- Coat names that only look alike are allowed.
- A chip on a client's last day can't give the other hand a win, since there's no later day to confirm it on.
- A client who has finished sees the trial's other final reports and its score, with no names, and not in order of enrollment.
- A lead is called clear when two equally good coats would give one that large less than 1 time in 20. Clients with no winner don't affect that, and nor does how often the score has been looked at.
- Those who are already enrolled go on reporting after the owner stops enrollment.
- A trial can be deleted only while nobody has been enrolled.
- A client who hasn't chosen a password is mailed a new invitation when they're enrolled, and with each reminder, so they can get in for as long as their report is open. Only the newest link works, and each of their reminders says to open it first.
- A client with an open report is mailed a reminder at 18:00 on every third day, then on their last day, and once more three days later. One before the last day is skipped if they've reported on that day, and it covers each hand that hasn't chipped. One that can't be sent is replaced by the next.
- Before the last day, a reminder asks for what's missing. With one hand chipped, it says when, and asks about the other. With both chipped, it says that they can finish.
