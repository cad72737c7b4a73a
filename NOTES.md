# Notes

## Open questions
None.

## Rules that must always hold
Who may do what:
- Only the owner sets up, changes, stops, ends or deletes a trial, and gives out roles.
- Nobody's role changes unless an owner asks for that change.
- Only technicians and the owner enroll clients, and see who is in a trial.
- A client sees their own reports, and never another client's name.
- Only the client says how their own hands are doing.

Keeping the result fair:
- The coat on the dominant hand alternates with each enrollment, even simultaneous ones, and the other hand gets the other coat.
- An enrollment is never deleted or renumbered, and its client, dominant hand and date never change.
- A trial has two coats with different names, and a real time zone.
- A trial's coats, length, size and time zone don't change once someone is enrolled.
- Clients aren't shown which coat is on which hand, or any of the trial's results, until their report is final. Until then they learn nothing of its progress or its ending either. No mail or refusal depends on their coats or their turn.
- Staff know the coats, so they can't be enrolled, and a client with an open report can't be made staff.
- Nobody is enrolled in a trial that they could have seen as staff. That's any trial that was set up before they last stopped being a technician or an owner.
- On day 0, staff may withdraw a client who has reported no chip. From day 1, only the client can withdraw a report that has anything in it. That binds the owner too.
- Staff never withdraw a client from an ended trial without having confirmed the warning.
- Staff can't disable a client whose report is open.
- Nobody reports on a day that hasn't come, or that's after the trial's last day.
- A client can't make their report final until both hands are reported.
- Once its deadline has passed, a report counts as it stands, even if the server hasn't marked it final yet.
- A final report never changes, and neither does a withdrawn one.

Counting:
- A hand wins only if it was confirmed intact after the other chipped.
- Only final reports are tallied, and each client counts once in a trial.
- Nothing that staff do to an invitation changes the name on an enrollment, or lets a client count twice in a trial.
- A client wears one pair of coats at a time.

A client's earlier trials:
- The coats in an entry are the ones on the card that the technician painted by.
- A withdrawn entry never has coats, and has the score only once that client has a final report in the same trial.
- The wins and the headline in an entry are the ones that staff see for that trial.

Getting one answer:
- A trial never has more places held than its size, even with simultaneous enrollments.
- A trial with a size says that a coat lasts longer only once final reports hold all its places.
- Nobody is enrolled in a trial that has been ended, and it's never resumed.
- Once a trial is over, its score and headline never change.
- Ending a trial changes no report, and shows no client their coats or any result sooner.

## Other rules
- Nobody is enrolled unless the technician confirms that they've agreed, and they're asked again if the owner has changed the trial meanwhile. A client can withdraw until their report is final.
- At the desk, replacing the picked client with a different one clears the hand and the tick, and so does switching between "Has an account" and "New client". Picking a client for the first time, or correcting a newcomer's name or address, clears nothing.
- A coin toss decides which coat goes on the first client's dominant hand.
- Day 0 is the day of enrollment. Days go by the salon's time zone, which the owner gives with the trial. A trial follows each client for 3 to 42 days.
- A client can correct either hand until the report is final.
- The client makes their report final. If they don't, it becomes final as it stands a week after their last day.
- If a report would be cut short, the question that confirms finishing adds "It would help us more if you reported each hand up to its first chip, or up to day 14.", with that trial's last day. The client can still finish. No other report gets that warning, and older trials are no different.
- "Still perfect" on the day of the other hand's chip isn't a win. If both hands chip, the later one wins, and chips on the same day are a tie.
- When staff may not withdraw a client, the card has no button for it, and an attempt is refused with the reason.
- A withdrawn enrollment keeps its turn in the alternation, isn't counted, and never shows the client its coats. That client can be enrolled again, which is how a wrong dominant hand is put right. That starts a new day 0, and the coats may be the other way round, so their nails have to match the new card.
- The staff's results for a trial say how many enrollments were withdrawn, by anyone, how many final reports were cut short, and how many of the open and final ones have each coat on the dominant hand. Clients are shown none of those.
- Former staff aren't offered at the desk of a trial that they could have seen, and an attempt is refused with the reason and takes no turn. Later trials are open to them. An invitation to the staff doesn't count if they were made a client before accepting it. A disabled technician hasn't left the staff until they're made a client.
- Friends may work out their coats between them, as when one who has finished tells one who was enrolled next.
- Coat names that only look alike are allowed.
- On every screen, a coat's or a person's name reads in its own direction, and doesn't move the words and numbers around it.
- A chip on a client's last day can't give the other hand a win, since there's no later day to confirm it on.
- A client who has finished sees the same score, headline and margins as staff, and the trial's other final reports, with no names and not in order of enrollment.
- Under "Your earlier trials", a final report's entry says what the client wore, as in "Left hand: Diamond · Right hand: Glass". Each entry for a trial in which they have a final report says how it stands now, with its first coat first, as in "Glass 5, Diamond 2 · Glass is ahead so far", and nothing about the chance of luck or margins. Older trials have both lines too, and they fit a phone whatever the coats' names.
- A lead is called clear when two equally good coats would give one that large less than 1 time in 20. Clients with no winner don't affect that.
- In the results, a coat's wins are followed by its median margin, or the lower of the middle two, as in "typically by 3 days". A margin is the winning hand's day minus the day that the other chipped. It's "by at least" if any of that coat's winning hands was still perfect, and a coat with no wins has none.
- A new trial has an even number of places from 6 to 500, and 40 by default. The form says how many wins a coat would need if every place gave a winner.
- Each open or final report holds a place, except a final one that was cut short: it has no winner, and some hand neither chipped nor was confirmed perfect on the last day. That one is still drawn and counted, and its client can't join the trial again.
- Until a trial is over, the staff's list, its screen and its desk say how many places are taken.
- A full trial offers no enrollment. An attempt is refused with the reason, takes no turn, and gives a newcomer no account or mail. A place that's freed can be filled, unless enrollment is stopped or the trial has been ended.
- A trial concludes once final reports hold all its places. It then reads "Glass lasts longer" if the lead is clear. Otherwise, even with a tie or no wins, it reads "No clear difference", with a note that this doesn't show that the coats are equal. The chance of luck goes with any lead.
- Before that, any lead reads "Glass is ahead so far", with nothing about luck.
- Stopping enrollment is a pause. Once anyone has been enrolled, even if they were withdrawn, the owner can also end the trial, after confirming that it's permanent. Either way, open reports go on, with their reminders and deadlines.
- Before staff withdraw a client from an ended trial, they're warned that it will then have no verdict. If it's ended while their question is open or their request is on its way, nobody is withdrawn, and they're asked again with that warning.
- When an ended trial has no open report left, it concludes if all its places are held. Otherwise it reads "Ended early, with no verdict", with the score and nothing about luck.
- A trial is over once it has concluded or ended early. It can't then be stopped, resumed or ended, and it's listed under "Finished", below the running trials.
- When a trial is over, each owner who can sign in at that moment is mailed once, with a link to it and no coat's name. A mail that can't be sent is tried until it can, unless they've been disabled or demoted by then.
- A trial from before there were sizes has no places, can't be ended and is never over. A lead in it reads "clearly ahead" or "ahead, but it could be luck", however often the score has been looked at. Changing one that nobody is enrolled in asks for a size, and suggests none.
- A trial can be deleted only while nobody has been enrolled.
- "Send a new link" only sends a link, and leaves the role and the name as they are by then. If the invitation has been deleted or accepted, it's refused with the reason and mails nothing. An owner can send one to any invitee who isn't disabled, and a technician only to a client.
- The invitation of someone who has an open or final report can't be deleted, and an attempt is refused with the reason. Once none is open, they can be disabled. If all their enrollments were withdrawn, it can be deleted, and the roster keeps their name.
- Inviting the address of an invitee who has ever been enrolled mails a new link, and leaves their name as it is. Any other invitee takes the new name.
- A client who hasn't chosen a password is mailed a new invitation when they're enrolled, and with each reminder, so they can get in for as long as their report is open. Only the newest link works, and each of their reminders says to open it first.
- A client with an open report is mailed a reminder at 18:00 on every third day, then on their last day, and once more three days later. One before the last day is skipped if they've reported on that day, and it covers each hand that hasn't chipped. One that can't be sent is replaced by the next.
- Before the last day, a reminder asks for what's missing. With one hand chipped, it says when, and asks about the other. With both chipped, it says that they can finish.
