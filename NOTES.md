# Notes

## Rules that must always hold
Who may do what:
- Only the owner sets up, changes, stops, ends or deletes a trial. Nobody's role changes unless an owner asks for that change.
- Only technicians and the owner enroll clients, and see who is in a trial.
- A client sees their own reports, and never another client's name. Only they say how their own hands are doing.
- Staff may withdraw a client only if they've reported no chip, and from day 1 only if their report is blank. That binds the owner too. In an ended trial, staff must first confirm a warning that it will then have no verdict.
- Staff can't disable a client whose report is open. Nothing that they do to an invitation changes the name on an enrollment, or lets a client count twice in a trial.

Keeping the result fair:
- The coat on the dominant hand alternates with each enrollment, even simultaneous ones, and the other hand gets the other coat.
- An enrollment is never deleted or renumbered, and its client, dominant hand and date never change.
- A trial has two coats with different names, and a real time zone. Its coats, length, size and time zone don't change once someone is enrolled.
- Until their report is final, a client isn't shown which coat is on which hand, or anything of the trial's results, progress or ending. No mail or refusal depends on their coats or their turn.
- Staff know the coats, so they can't be enrolled, and a client with an open report can't be made staff. Former staff can't be enrolled in a trial that was set up before they last left the staff.

Reports and counting:
- Nobody reports on a day that hasn't come, or that's after the trial's last day.
- A client can't make their report final until both hands are reported. Once its deadline has passed, it counts as it stands, even if the server hasn't marked it final yet.
- A final report never changes, and neither does a withdrawn one.
- A hand wins only if it was confirmed intact after the other chipped.
- Only final reports are tallied. A client counts once in a trial, and wears one pair of coats at a time.
- An entry under "Your earlier trials" has the coats on the card that the technician painted by, and the wins and headline that staff see. A withdrawn entry never has coats, and has the score only once that client has a final report in the same trial.

Getting one answer:
- A trial never has more places held than its size, even with simultaneous enrollments.
- A trial with a size says that a coat lasts longer only once final reports hold all its places.
- A trial that has been ended is never resumed, and nobody is enrolled in it. Ending it changes no report, and shows no client their coats or any result sooner.
- Once a trial is over, its score and headline never change.

## Other rules
Trials:
- A trial follows each client for 3 to 42 days. Day 0 is the day of enrollment, and days go by the salon's time zone, which the owner gives with the trial.
- A new trial has an even number of places from 6 to 500, and 40 by default. The form says how many wins a coat would need if every place gave a winner.
- A report holds its place from enrollment until it's withdrawn or cut short. One that was cut short is still drawn and counted, and its client can't join the trial again. Until a trial is over, the staff's list, its screen and its desk say how many places are taken.
- A trial can be deleted until someone has been enrolled, and ended from then on, even if they were withdrawn. The owner confirms that ending is permanent, whereas stopping enrollment is a pause. Either way, open reports go on, with their reminders and deadlines.
- An ended trial with no open report left has ended early, unless it has concluded. A trial that has done either is over. It can't be stopped, resumed or ended, and it's listed under "Finished", below the running trials.
- A trial from before there were sizes has no places, can't be ended and is never over. Changing one that nobody is enrolled in asks for a size, and suggests none.

Enrolling:
- The technician confirms that the client has agreed, and is asked again if the owner has changed the trial meanwhile.
- At the desk, replacing the picked client with a different one clears the hand and the tick, and so does switching between "Has an account" and "New client". Picking a client for the first time, or correcting a newcomer's name or address, clears nothing.
- A full trial offers no enrollment, and the desk doesn't list anyone who can't take part. An attempt is refused with the reason, takes no turn, and gives a newcomer no account or mail. A place that's freed can be filled, unless enrollment is stopped or the trial has been ended.
- Former staff can join later trials. An invitation to the staff doesn't count if they were made a client before accepting it, and a disabled technician hasn't left the staff until they're made a client.

Reporting and withdrawing:
- A client can correct either hand, or withdraw, until the report is final. If they don't make it final, it becomes so as it stands a week after their last day.
- "Still perfect" on the day of the other hand's chip isn't a win, so a chip on the last day gives the other hand none. If both hands chip, the later one wins, and chips on the same day are a tie.
- Just when a report would be cut short, the question that confirms finishing adds "It would help us more if you reported each hand up to its first chip, or up to day 14.", with that trial's last day. The client can still finish.
- A withdrawn enrollment keeps its turn in the alternation, and isn't counted. That client can be enrolled again, which is how a wrong dominant hand is put right. It starts a new day 0, and the coats may be the other way round, so their nails have to match the new card.
- When staff may not withdraw a client, the card has no button for it, and an attempt is refused with the reason. If the trial is ended while their question is open or their request is on its way, nobody is withdrawn, and they're asked again with the warning.

Results:
- A lead is clear when two equally good coats would give one that large less than 1 time in 20. Clients with no winner don't affect that.
- While a trial is running, any lead reads "Glass is ahead so far". One that has ended early reads "Ended early, with no verdict", with the score. Neither says anything about luck.
- A trial that has concluded reads "Glass lasts longer" if the lead is clear. Otherwise, even with a tie or no wins, it reads "No clear difference", with a note that this doesn't show that the coats are equal. The chance of luck goes with any lead.
- In a trial from before there were sizes, a lead reads "clearly ahead" or "ahead, but it could be luck".
- A coat's wins are followed by its typical margin, as in "typically by 3 days". A margin is the winning hand's day minus the day that the other chipped. The typical one is the median, or the lower of the middle two. It's "by at least" if any of that coat's winning hands was still perfect, and a coat with no wins has none.
- Only staff are shown how many enrollments were withdrawn, by anyone, how many final reports were cut short, and how many of the open and final ones have each coat on the dominant hand.
- A client who has finished sees the same score, headline and margins as staff, and the trial's other final reports, with no names and not in order of enrollment.
- Under "Your earlier trials", the coats read as in "Left hand: Diamond · Right hand: Glass". The score is as it stands now, with the first coat first, as in "Glass 5, Diamond 2 · Glass is ahead so far", and has nothing about luck or margins. Both lines fit a phone, whatever the coats' names.
- On every screen, a coat's or a person's name reads in its own direction, and doesn't move the words and numbers around it.

Invitations and mail:
- Only an invitee's newest link works. A client who hasn't chosen a password is mailed a new one when they're enrolled, and with each reminder, which says to open it first.
- "Send a new link" leaves the role and the name as they are by then. An owner can send one to any invitee who isn't disabled, and a technician only to a client. If the invitation has been deleted or accepted, it's refused with the reason and mails nothing. Inviting the same address again also mails a new link, and gives the new name only to an invitee who has never been enrolled.
- Deleting an invitation is refused, with the reason, if its client has an open or final report. Once none is open, they can be disabled instead. If all their enrollments were withdrawn, it can be deleted, and the roster keeps their name.
- A client with an open report is mailed a reminder at 18:00 on every third day, then on their last day, and once more three days later. One that can't be sent is replaced by the next.
- Before the last day, a reminder asks for what's missing. With one hand chipped, it says when, and asks about the other. With both chipped, it says that they can finish. It's skipped if they've reported on that day, and that covers each hand that hasn't chipped.
- When a trial is over, each owner who can sign in at that moment is mailed once, with a link to it and no coat's name. A mail that can't be sent is tried until it can, unless they've been disabled or demoted by then.
