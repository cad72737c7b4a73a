# Left Hand, Right Hand

A web app with which a nail salon finds out which of two clear top coats lasts longer. Willing clients wear one on each hand, so someone who is hard on their nails is equally hard on both.

- **The owner** sets up a trial with a number of places, invites technicians, and watches the score. Each client is drawn as a pair of connected dots. Once final reports hold all the places, the app gives one answer and mails the owner, who can also end a trial early.
- **A technician** enrolls a client, and is shown which coat goes on which hand.
- **A client** says when each hand first chips, or that it's still perfect, and is reminded by mail. They're warned before they finish a report that would be cut short. Once it's final, they see which coat was which, and their list of earlier trials says what they wore and how each trial stands.

NOTES.md has the rules, and any question that's still open.

Before you rely on a result:
- **"Lasts longer" can still be luck,** but two equally good coats get that verdict less than 1 time in 20. "No clear difference" doesn't show that the coats are equal, least of all in a small trial.
- **"Clearly ahead", in a trial from before there were sizes, is for a single look at the score.** Someone who looks after every win sees it in 13% of trials of two equally good coats by 30 wins.
- **Former staff are kept out of the trials that they could have seen, if the app knows of them.** People who left the staff before the app began to record that can't be known, so they stay eligible. It goes by accounts, so it also can't recognize someone who comes back under another email address.
- **"Former client" on a roster is someone whose invitation was deleted before the app kept such names.** Their name can't be recovered, and they could be enrolled in that trial again.

## Starting it

    ADMIN_EMAIL=you@example.com ADMIN_PASSWORD=a-long-password stet run --watch

Open http://127.0.0.1:8081, and sign in with those as the owner. Mail is printed instead of sent, so look there for invitations. It also starts with no settings, but then has no owner. It needs Node 22.15 or later.

Anyone can join as a client. Owners can demote or disable each other.

    stet prove --thorough             # proves the claims
    stet test --thorough --scripts    # runs the tests
    stet accept                       # records the saved types, after they change

## What's proved
Each trial has a secret coin *toss*, and each enrollment has a *turn*, which is its number in that trial. Those two and the client's dominant hand decide the coats. A trial is *over* once it has concluded or ended early.

These limits apply to everything below:
- The proofs are about what the server saves and sends, apart from two about what the page asks first. Nothing else about the screens or their wording is proved, and nor is putting the right name on each coat and client.
- They'd let the server refuse any call, or panic on it.
- Working out what day it is at the salon, and when a deadline falls, is only tested. So is making a report final when its deadline comes.
- A client is an account, so someone with two accounts is two clients.
- Stet's libraries are trusted to store rows, to look after accounts, and to say who is calling.

Who wins, in share/:
- A hand wins exactly when the other chipped, and on a later day it was still perfect or had its own first chip. Left and right are treated alike. If the client is honest, the winner really did last longer, however seldom they checked.
- The coat on the dominant hand alternates from one turn to the next. A withdrawn enrollment keeps its turn, so those that count needn't be evenly split.
- A tally has the right counts of each coat's wins, wins on a dominant hand, final reports with no winner, and open reports. No report is left out or counted twice.
- A report is cut short exactly when it has no winner, and some hand neither chipped nor was perfect on the last day.
- A coat's typical margin is the median of its wins' margins, or the lower of the middle two. It's "at least" exactly when one of those winning hands was still perfect. A coat with no wins has none.
- A coat "lasts longer" exactly when the trial has concluded and that coat has a clear lead. Whether a lead is clear is only tested.
- No trial concludes while a place is empty or a report is open. A trial with a size is never "clearly ahead".

Trials and enrollments, in src/rules.stet, src/enrolling.stet and src/trials.stet:
- Only the owner sets up or changes a trial. Once someone is enrolled, its coats, length, size, time zone and toss are fixed.
- A new or changed plan has a size, a real time zone, and two different names for its coats, ignoring case and any spaces at the ends. Names that only look alike are allowed.
- Only staff enroll, and never while enrollment is stopped, after the trial has been ended, or beyond its size.
- An enrollment is saved only if the technician confirms that the client agreed to the trial's current plan. It's saved with the dominant hand that the technician chose, under the turn that they're told. This is proved for a client who has an account. For a newcomer, passing on what was in the form is only tested.
- Each enrollment takes its trial's next turn. It's never removed, or given another client, dominant hand or date.
- A trial can be ended only if it has a size and someone has been enrolled. That's never undone, and it changes no plan, report, reminder or toss.
- Once a trial is over, nothing that its score and headline go by ever changes.
- When a technician or an owner is made a client, they can never be enrolled in a trial that existed then. Someone who was only invited to the staff, and hadn't accepted, isn't kept out by that (src/people.stet).

Reports, in src/rules.stet and src/reports.stet:
- Only the client changes their report, and it's saved as they sent it. It never names a day that hasn't come, or one after the last.
- Before its deadline, a report becomes final only when its client says so, with both hands reported. What becomes final is the report that they were looking at.
- Only its client or the staff can withdraw a report. Staff can't if it has a chip, and from day 1 they can only if it's blank.
- A request by staff to withdraw a client changes nothing in an ended trial unless it says that they were warned (src/roster.stet). The page only says so after a yes to that warning (site/src/app.stet).
- From its deadline on, nobody can change or withdraw a report. A final or withdrawn one never changes.
- A client's account isn't disabled or removed while their report is open (src/main.stet and src/people.stet).
- When the next reminder's day is picked, no reminder day is skipped and none is added. Scheduling it and sending it are only tested (src/reminders.stet).

Invitations and roles, in src/people.stet, src/main.stet and src/rules.stet:
- The only requests that set a role are an invitation and a change of role, and the page sends the second only after a yes to a question (site/src/app.stet). Sending a new link changes no role or name. That each choice in People sends the right request is only tested.
- Once someone has been enrolled, nobody else changes or removes their name.
- An account is removed only if every enrollment that it has was withdrawn. So deleting an invitation never frees the address of someone whose report counts.

What's sent to the screens, against src/facts.stet:
- The paint card, the roster, the score in the list of trials and a client's own result all give an enrollment the same coats.
- The roster has every enrollment, and the score in the list of trials counts all but the withdrawn ones. The page adds up the scores on a trial's screen and on a client's result, and that's only tested.
- Staff are sent the right counts of withdrawals, of reports that were cut short, and of each coat's dominant hands among the open and final reports.
- The list of trials and a trial's screen are sent the right counts of places. Those same counts decide whether a client who has finished is told that it's running, concluded or ended early. The count on the screen for enrolling is only tested.
- An entry under "Your earlier trials" has coats exactly when its report is final, and they're the ones on its paint card. It has a score exactly when the client has finished that trial, with the same wins and verdict as the staff's. That the list has all their entries, in order, is only tested.
- A client's result comes with the trial's other final reports, and no open or withdrawn one. Their order says nothing about who was enrolled when.

That clients stay blind, in src/access.stet and src/blinding.stet:
- A toss can be read only for staff, or for a client who has finished that trial. Any other client who asks for the results gets the same refusal, whatever is saved.
- What a client is told doesn't depend on a toss, on their turn, on anyone else's name or report, or on whether a trial is full, stopped or ended. That covers their first screen, the text of a reminder, and the answer when they report, finish, withdraw or change their name. The one exception is that their first screen may use anything about a trial that they've finished, apart from other people's names.
- That proof leaves out any other call or mail, how long an answer takes, and a reminder's subject and time. It also wouldn't notice a secret that had been copied into the client's own records.

## What's checked on every change
These are checked as the server runs, and aren't proved. Only the owner makes someone a technician or an owner. Nobody with an open report is on the staff, and nobody is enrolled while their account is disabled. Only staff set someone else's name. A client has at most one open report, and counts once in a trial.

## What's only tested
- That the server accepts what it should. src/salon_model.tests compares it with a plain model, over generated enrollments, reports, withdrawals, changes of role, endings, deadlines and restarts, in trials that fill up too.
- That every route, including any that's added later, gives a blind client the same replies whichever turn they have. That's tried on days 0, 3, 6 and 21, and as they withdraw or finish. Nor do their replies depend on whether the trial has been ended, or on whether another client has finished.
- That each owner who can sign in is mailed once when a trial is over, however that comes about. The mail is queued in the same change. It can still arrive twice, if the server stops just as the relay takes it.
- That a newcomer who is refused a place gets no account or mail, and that the form has the right number of wins for every size.
- That older trials work as they did. src/older_trials.tests starts on a store that the last build without sizes wrote.
- That a client's invitation and reminders are the same, to the minute, whatever the toss and their turn, and that no coat's name reaches a mail or the log.
- That a client who hasn't chosen a password has a working link for as long as their report is open, provided that mail is getting through, and that their reminders, and nobody else's, say to open it.
- That a reminder before the last day asks about just the hands that haven't chipped.
- That a client is warned on finishing just when their report would be cut short, and that their earlier trials fit a phone.
- That the desk leaves out former staff, and that a card has its button to withdraw just when that's allowed.
- That a new link is refused once the invitation has been deleted or accepted, and who may send whom one.
- That staff are asked again if a trial is ended while they're withdrawing a client.
- That the desk's form never keeps one client's hand and agreement for another, over generated picks, searches and switches.
- That names in Hebrew or Arabic move nothing around them. src/directions.tests works out the order from the page's text, by a small model of Unicode's rules, since a test can't ask a browser where a letter is drawn.
- That clients can't use what's for staff, and don't see each other's names, or the staff's extra figures, in the results.
- Simultaneous calls, lost replies and crashes. Each simulation of a race tries only about four to twenty orders, so the alternation rests on the proofs, and on the store's making one change at a time.
- That the toss can fall either way, days and deadlines, the sending of reminders, the chance of luck, accounts, and all that the screens show, including the chart.

## The code
- share/ has what both sides need: who wins, which coat goes where, the tally, the margins, a trial's places, its verdict, and keeping a name in its own direction.
- src/ is the server. Start with state.stet, rules.stet and access.stet. facts.stet and blinding.stet are only for proofs. The .tests files beside them open the real page for several people at once.
- site/ is the page, which starts in site/src/app.stet. It uses Stet's look, data tables, tabs, menus, dialogs, toasts, tooltips and combobox. Stet has no part for charts, so the dots are drawn by hand.

## Putting it online
Stet's pages are experimental, and `stet doc KNOWN.pages` lists their known bugs.

For a hosting service, run `stet release --verify --target x86_64-linux-gnu` and then `stet deploy docker`, which adds a Dockerfile and out/backup. Ship everything in out/, and give it these settings. `stet doc DEPLOY BACKUPS` has the rest.
- HOST=0.0.0.0 serves other machines, and PORT is 8080 by default. HOSTS lists the names that people call it by, separated by commas, such as notes.example.com or a router's nas.lan or nas.fritz.box. The server refuses any other, apart from an address or a local name such as localhost.
- STET_BEHIND_PROXY=https says that a proxy in front of it handles TLS. With no proxy, as on a local network, set it to `none`. Passwords and cookies then travel unencrypted.
- DATA is the folder that it saves in, which has to be on a disk that lasts. After the first start, set DATA_THERE=1, so that it won't start empty if that disk is missing. Back it up with `out/backup --from FOLDER --to NEW_FOLDER`, and never with cp.
- ADMIN_EMAIL and ADMIN_PASSWORD add the owner. Use an address that's yours, since its mail can reset the password. If no owner can sign in, a new address adds another.
- SMTP is the mail relay's HOST:PORT, and SMTP_LOGIN is user:password@HOST if it needs a login. MAIL_FROM is the sender's address, and SITE_URL is where a mail's links lead.
