# Left Hand, Right Hand

A web app with which a nail salon finds out which of two clear top coats lasts longer. Willing clients wear one on each hand, so someone who is hard on their nails is equally hard on both.

- **The owner** sets up a trial with a number of places, invites technicians, and watches the score. Each client is drawn as a pair of connected dots. Once final reports hold all the places, the app gives one answer and mails the owner, who can also end a trial early.
- **A technician** enrolls a client, and is shown which coat goes on which hand.
- **A client** says when each hand first chips, or that it's still perfect, and is reminded by mail. They're warned before they finish a report that would be cut short. Once it's final, they see which coat was which, and their list of earlier trials says what they wore and how each trial stands.

NOTES.md has the rules, and any question that's still open.

Before you rely on a result:
- **"Lasts longer" can still be luck,** but two equally good coats get that verdict less than 1 time in 20. "No clear difference" doesn't show that the coats are equal, least of all in a small trial.
- **"Clearly ahead", in a trial from before there were sizes, is for a single look at the score.** Someone who looks after every win sees it in 13% of trials of two equally good coats by 30 wins.
- **Former staff are kept out of the trials that they could have seen, if the app knows of them.** People who left the staff before the app began to record that can't be known, so they stay eligible. It goes by accounts, so it also can't recognize someone who comes back under another email address.

## Starting it

    ADMIN_EMAIL=you@example.com ADMIN_PASSWORD=a-long-password stet run --watch

Open http://127.0.0.1:8081, and sign in with those as the owner. Mail is printed instead of sent, so look there for invitations. It also starts with no settings, but then has no owner. It needs Node 22.15 or later.

Anyone can join as a client. Owners can demote or disable each other.

    stet prove --thorough             # proves the claims
    stet test --thorough --scripts    # runs the tests
    stet accept                       # records the saved types, after they change

## What's proved
The proofs are about the server's functions and share/. They trust Stet's libraries to store rows, to look after accounts, and to tell each export who is really calling. Nothing about the screens is proved, and nor is that a call never panics.

For any reports, in share/:
- A hand wins exactly when it was confirmed intact on a later day than the other chipped. Left and right are treated alike. If the client is honest, the winner really did chip later, however seldom they checked.
- Each figure of a tally is the right count: each coat's wins, the wins on a dominant hand, the final reports with no winner, and those still open. Nobody is left out or counted twice.
- From one turn to the next, the coat on the dominant hand alternates.
- A report counts as cut short exactly when it has no winner, and some hand neither chipped nor was perfect on the last day.
- A coat's typical margin is the median of its final wins' margins, or the lower of the middle two. It's "at least" exactly when one of those winning hands was still perfect, and a coat with no wins has none.
- The verdict is that a coat lasts longer exactly when the trial has concluded and that coat has a clear lead. No trial concludes while a place is empty or a report is open, and one with a size is never "clearly ahead". Whether a lead is clear is only tested, and so is putting the verdict into words.

For every mutation and job, in src/state.stet and src/rules.stet:
- Each enrollment takes its trial's next turn, and is never removed or given another client, dominant hand or date. Only staff enroll, and only while the trial is enrolling and hasn't been ended.
- No enrollment takes a trial past its size. Nothing else can take a place, since only open reports change.
- Only a trial that has a size and has begun is ended, and that's never undone. Once a trial is over, nothing changes in it, its toss or its enrollments, which are all that its score and headline go by.
- Nobody is enrolled in a trial that they're on record as having been able to see as staff, and no trial is dropped from that record while it exists. Only one function, in src/people.stet, may set a role. When it makes a client of a technician or an owner who has accepted their invitation, it records every trial that there is, and it records nothing for a client or an invitee.
- Only the owner changes a trial or tosses its coin. No new or changed plan lacks a size. No plan is saved with an unknown time zone, or with two coats of one name, ignoring case and any spaces at the ends. Names that only look alike are allowed. Once someone is enrolled, the plan, with its size, and the toss are fixed.
- Only the client changes their report, and never to a day that hasn't come or is after the last. Working out what day it is at the salon, and when the deadline falls, is only tested.
- Before its deadline, a report becomes final only when its client says so, with both hands reported. Nobody else can withdraw it while it has a chip, or from day 1 while it has anything in it. From its deadline on, nobody can change or withdraw it. A final or withdrawn report never changes.
- Nothing disables or removes the account of a client whose report is open. That one is in src/main.stet and src/people.stet.

What's saved and shown:
- An enrollment is saved only with the client's agreement to the trial's plan as it's saved, under the turn that the technician is given, and with the dominant hand that they chose. For a newcomer, passing the form's values on to that code is only tested, and a new way of enrolling would need this claim too. A report is saved as it was sent, and the one that becomes final is the one that the client was looking at.
- The paint card, the roster, the score in the list of trials and a client's own result all give an enrollment the same coats: those that follow from its turn, its dominant hand and the saved toss (src/facts.stet). The roster has every enrollment, and the score counts all but the withdrawn ones. The names that go with them are only tested. So are the scores on a trial's screen and on a client's, for which the page gathers the pairs.
- An entry among a client's earlier trials is sent coats exactly when its own report is final, and they're the ones on its paint card. It's sent a score exactly when that client has a final report in the trial. The wins and the standing in it are the staff's, and a verdict goes by nothing else. That the list has all their entries, in order, is only tested, and so is putting the two lines into words.
- The list of trials and a trial's screen are sent the right counts of places, and a client who has finished is told that it's running, concluded or ended early by those same counts. The desk's count is only tested.
- Ending a trial changes no plan, and nothing outside the table of trials, so no report, reminder or toss.
- The staff's counts of withdrawn enrollments and of reports that were cut short are right, and so is each coat's count of dominant hands among the open and final ones. Putting them on the screen, beside the right names, is only tested.
- A client who has finished is sent just the other final reports, in an order that's fixed by what they say, so ties don't fall back on the order of enrollment.
- The function that picks the day of the next reminder skips no reminder day, and adds none. Scheduling it, wording it and sending it are only tested.

That clients stay blind, in src/access.stet and src/blinding.stet:
- Only one function can read a toss. It refuses everyone but staff, and clients who have a final report in that trial. Any other client who asks for the results gets the same refusal, whatever is saved.
- What's sent for a client's first screen, the replies and refusals when they report, finish, withdraw or change their name, and the text of a reminder don't depend on any toss, on their turn, on anyone else's name or report, or on whether a trial is full, stopped or ended. The one exception is that the first screen may depend on a trial in which their own report is final: on its toss, its enrollments and whether it's stopped or ended. This covers only the exports that blinding.stet lists. It leaves out how long a reply takes, a mail's subject and time, and what an earlier change may have copied into the client's own rows.

## What's checked on every change
These are checked as the server runs, and aren't proved. Only the owner makes someone a technician or an owner. Nobody with an open report is on the staff, and nobody is enrolled while their account is disabled. Only staff set someone else's name. A client has at most one open report, and counts once in a trial.

## What's only tested
- That the server accepts what it should, since the proofs would let it refuse everything. src/salon_model.tests compares it with a plain model, over generated enrollments, reports, withdrawals, changes of role, endings, deadlines and restarts, in trials that fill up too.
- That every route, including any that's added later, gives a blind client the same replies whichever turn they have. That's tried on days 0, 3, 6 and 21, and as they withdraw or finish. Nor do their replies depend on whether the trial has been ended, or on whether another client has finished.
- That each owner who can sign in is mailed once when a trial is over, however that comes about. The mail is queued in the same change. It can still arrive twice, if the server stops just as the relay takes it.
- That a newcomer who is refused a place gets no account or mail, and that the form has the right number of wins for every size.
- That older trials work as they did. src/older_trials.tests starts on a store that the last build without sizes wrote.
- That a client's invitation and reminders are the same, to the minute, whatever the toss and their turn, and that no coat's name reaches a mail or the log.
- That a client who hasn't chosen a password has a working link for as long as their report is open, and that their reminders, and nobody else's, say to open it.
- That a reminder before the last day asks about just the hands that haven't chipped.
- That a client is warned on finishing just when their report would be cut short, and that their earlier trials fit a phone.
- That the desk leaves out former staff, and that a card has its button to withdraw just when that's allowed.
- That clients can't use what's for staff, and don't see each other's names, or the staff's extra figures, in the results.
- Simultaneous calls, lost replies and crashes. Each simulation of a race tries only about four to twenty orders, so the alternation rests on the proofs, and on the store's making one change at a time.
- That the toss can fall either way, days and deadlines, the sending of reminders, the chance of luck, accounts, and all that the screens show, including the chart.

## The code
- share/ has what both sides need: who wins, which coat goes where, the tally, the margins, a trial's places and its verdict.
- src/ is the server. Start with state.stet, rules.stet and access.stet. facts.stet and blinding.stet are only for proofs. The .tests files beside them open the real page for several people at once.
- site/ is the page, which starts in site/src/app.stet. It uses Stet's look, data tables, tabs, menus, dialogs, toasts, tooltips and combobox. Stet has no part for charts, so the dots are drawn by hand.

## Putting it online
Stet's pages are experimental, and `stet doc KNOWN.pages` lists their known bugs.

For a hosting service, run `stet release --verify --target x86_64-linux-gnu` and then `stet deploy docker`, which adds a Dockerfile and out/backup. Ship everything in out/, and give it these settings. `stet doc DEPLOY BACKUPS` has the rest.
- HOST=0.0.0.0 serves other machines, and PORT is 8080 by default. HOSTS lists the names that people call it by, separated by commas, such as notes.example.com or a router's nas.lan or nas.fritz.box. The server refuses any other, apart from an address or a local name such as localhost.
- STET_BEHIND_PROXY=https says that a proxy in front of it handles TLS. With no proxy, as on a local network, set it to `none`. Passwords and cookies then travel unencrypted.
- DATA is the folder that it saves in, which has to be on a disk that lasts. After the first start, set DATA_THERE=1, so that it won't start empty if that disk is missing. Back it up with `out/backup --from FOLDER --to NEW_FOLDER`, and never with cp.
- ADMIN_EMAIL and ADMIN_PASSWORD add the owner. Use an address that's yours, since its mail can reset the password. If no owner can sign in, a new address adds another.
- SMTP is the mail relay's HOST:PORT, and SMTP_LOGIN is user:password@HOST if it needs a login. MAIL_FROM is the sender's address, and SITE_URL is where a mail's links lead.
