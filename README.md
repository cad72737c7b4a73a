# Left Hand, Right Hand

This web app helps a nail salon find out which of two clear top coats lasts longer. Willing clients wear one coat on each hand, so someone who is hard on their nails is equally hard on both.

- **The owner** sets up a trial with a number of places, invites technicians, and watches the score. Each client is drawn as a pair of connected dots.
- **A technician** enrolls a client, and is shown which coat goes on which hand. Technicians and owners are the *staff*, and an owner can do all that a technician can.
- **A client** says when each hand first chips, or that it's still perfect, and is reminded by mail. They only see which coat was which once their report is *final*. Anyone can make a client's account.

A hand wins if it's confirmed intact after the other has chipped. A final report is *cut short* if it has no winner, and some hand neither chipped nor was perfect on the last day. It then gives up its place. Once final reports hold all the places, the trial *concludes*, and the app gives one answer and mails the owner. The owner can also end a trial early. NOTES.md has the rest of the rules.

## Running a trial
You need Stet, and Node 22.15 or later. Start the app from this folder, where it will keep what it saves in data/.

    ADMIN_EMAIL=you@example.com ADMIN_PASSWORD=a-long-password stet run

1. **Sign in.** Open http://127.0.0.1:8080, and sign in with that address and password. You're the owner.
2. **Set up a trial.** Press "Set up a trial", and call the coats Glass and Diamond. Leave it at 14 days and 40 places, and press "Start the trial".
3. **Enroll a new client.** Press "Enroll a client" to open the *desk*, and choose "New client". Enter Ann and ann@example.com, choose "Right hand", tick that she has agreed, and press "Enroll and show the coats". Her *card* says which coat to paint on each hand.
4. **Open her link.** Mail is printed instead of sent, so look in the terminal for a link that begins http://127.0.0.1:8080/reset#. Open it in a private window, so that you stay signed in as the owner. Enter a password such as anns-long-password, press "Set password" and then "Sign in with it", and sign in as ann@example.com.
5. **Report.** Ann's screen reads "Day 0 of 14", and doesn't say which coat is where. Under "Left hand", press "It chipped" and choose "Today". Under "Right hand", press "Still perfect".
6. **See the coats.** Press "Finish and see the coats", and then "Make it final". The screen reads "Here's which was which", and shows the same coats as her card.

Ann's report has no winner, since her right hand wasn't confirmed on a later day than the chip. She's warned before she finishes, and her place is free again. A real client would check in over the following days. Back in the owner's window, "Done" opens the list of trials, which reads "1 final, 0 still wearing". To add a technician, open People and press "Invite someone".

## Limits
Before you rely on a result:
- "Lasts longer" can still be luck, but two equally good coats get that verdict less than 1 time in 20. "No clear difference" doesn't show that the coats are equal, least of all in a small trial.
- "Clearly ahead", in a trial from before there were sizes, is for a single look at the score. Someone who looks after every win sees it in 13% of trials of two equally good coats by 30 wins.
- Withdrawals and reports that are cut short can leave one coat on every dominant hand that holds a place. The staff's figure "On the dominant hand" includes those that were cut short, so it can still look even.
- Friends may work out their coats between them, as when one who has finished tells one who was enrolled next.
- A client is an account, so someone with two accounts is two clients. Former staff are kept out of the trials that they could have seen, but not under another address, or if they left before the app began to record that.
- "Former client" on a roster is someone whose invitation was deleted before the app kept such names. Their name can't be recovered, and they could be enrolled in that trial again.

At the salon:
- Clients shouldn't see the staff's screens. That includes the list of trials that "Done" opens, since it shows the score.
- A mistyped address is put right only by withdrawing the client and enrolling them again, which can swap the coats.
- At the desk, a client whose name is written from right to left has to be chosen from the list.
- Two coats can have names that only look alike.

Mail and accounts:
- While mail is down, a reminder ends a newcomer's link before the next has arrived.
- A mail can arrive more than once. A relay that hangs up before confirming can be given it many times, and not just twice.
- A new ADMIN_EMAIL adds an owner even while another can sign in. Owners can demote or disable each other.

## What's proved
Stet proves these for every input, within four limits:
- They're about what the server saves and sends. Apart from two questions that the page asks first, nothing about the screens is proved, and nor is putting the right name on each coat and client.
- They'd let the server refuse any call, or panic on it.
- Working out the salon's day and a report's deadline is only tested, and so is making a report final when that comes.
- Stet's libraries are trusted to store rows, to look after accounts, and to say who is calling.

**The coats alternate.** A secret coin *toss* decides which coat goes on the first client's dominant hand, and that alternates with each enrollment's number, or *turn*. Each enrollment takes the next turn, and is never removed or given another client, hand or date. The card, the roster, the list's score and the client's own screens all go by the same coats for it. A withdrawn enrollment keeps its turn, so those that count needn't be evenly split.

**The score is right.** A hand wins exactly when the other chipped, and on a later day it was still perfect or had its own first chip. So if the client is honest, the winner really did last longer. The tally counts each final report once, a coat's typical margin is the median of its wins', and a report is cut short exactly as described above. A coat "lasts longer" exactly when the trial has concluded and its lead is clear, which never happens with a place empty or a report open. Whether a lead is clear is only tested.

**The screens are sent the right figures.** Staff get every enrollment, and the right counts of places, withdrawals, reports that were cut short and dominant hands. A client who has finished gets the same wins and verdict, and the other final reports in an order that hides their turns. An earlier entry has coats exactly when its report is final, and a score exactly when the client has finished that trial. Three things are only tested: the page's adding up of the score on a trial's screen and on a result, the desk's count of places, and that a client's list has all their entries in order.

**Only the owner sets up or changes a trial.** A new plan has a size, a real time zone and two different names, and the plan and the toss are fixed once someone is enrolled. Only a trial that has a size and an enrollment can be ended, which is for good and changes no report or reminder. Once a trial has concluded or ended early, nothing that its score and headline go by changes.

**Only staff enroll,** and never while a trial is stopped, ended or full. Someone who had joined the staff and is made a client can't be enrolled in a trial that existed then. The technician has to confirm that the client agreed to the current plan, and the hand that they chose is saved under the turn that they're told. For a newcomer, passing on what was in the form is only tested.

**Only the client changes their report.** It's saved as they sent it, and never names a day that hasn't come or is after the last. Before its deadline, only they make it final, as they saw it and with both hands reported. Once it's final, withdrawn or past its deadline, nobody can change or withdraw it. Staff can't withdraw one that has a chip, or from day 1 one that isn't blank. In an ended trial their request has to say that they were warned, and the page only says so after a yes to that warning.

**A client with an open report is never disabled,** and an account is removed only if all its enrollments were withdrawn. Nobody else changes the name of someone who has been enrolled. A new link changes no role or name. Only an invitation or a change of role sets a role, and the page sends the second only after a yes to a question. That each choice in People sends the right request is only tested.

**Clients stay blind.** A toss can be read only for staff, or for a client who has finished that trial, and any other client who asks for the results gets the same refusal. A client's first screen, a reminder's text, and the answer when they report, finish, withdraw or change their name don't depend on a toss, their turn, anyone else's name or report, or how far a trial has got. The exception is that their first screen may use anything but other people's names from a trial that they've finished. This proof leaves out any other call or mail, how long an answer takes, and a reminder's subject and time. It also wouldn't notice a secret that had been copied into the client's own records.

**No reminder day is skipped or added** when the next one is picked. Scheduling and sending the reminder are only tested.

## What's checked on every change
The server checks these as it runs, and they aren't proved. Only the owner makes someone a technician or an owner. Nobody with an open report is on the staff, and nobody is enrolled while their account is disabled. Only staff set someone else's name. A client has at most one open report, and counts once in a trial.

## What's only tested
- **The server accepts what it should.** It's compared with a plain model, over generated enrollments, reports, withdrawals, changes of role, endings, deadlines and restarts. Older trials are tested on a store that the last build without sizes wrote.
- **No other route or mail gives a coat away.** Every route, including any that's added later, gives a blind client the same replies whichever turn they have, on days 0, 3, 6 and 21. Nor do those show that the trial has been ended, or that another client has finished. A client's mail is the same whatever the toss and their turn, and no coat's name reaches a mail or the log.
- **Clients can't use what's for staff,** and don't see each other's names or the staff's extra figures.
- **The right mail is sent.** That covers reminders and what they ask, new links, and the notice to each owner when a trial is over. A client with no password has a working link while their report is open, as long as mail is getting through. A newcomer who is refused a place gets no account or mail.
- **Simultaneous calls, lost replies and crashes do no harm.** Each simulation of a race tries only about four to twenty orders, so the alternation rests on the proofs, and on the store's making one change at a time.
- **The screens show the right things.** That includes the example above, the chart, the warnings, and that the desk never keeps one client's hand and agreement for another. Names in Hebrew or Arabic are checked by a small model of Unicode's rules, since a test can't ask a browser where a letter is drawn.
- **The rest works as it should.** That's the toss falling either way, the chance of luck, the wins that a size needs, and joining and signing in.

## Working on the code
    stet test --thorough --scripts    # runs the tests
    stet prove --thorough             # proves the claims
    stet accept                       # records the saved types, after they change

`stet run --watch` takes each edit as you make it. Its page is on port 8081, so change the 8080 in a mailed link to that. AGENTS.md says what to keep in mind.

- share/ has what both sides need: who wins, which coat goes where, the tally, the margins, a trial's places and its verdict.
- src/ is the server. Start with state.stet, rules.stet and access.stet. facts.stet, place_lemmas.stet and blinding.stet are only for proofs. The .tests files open the real page for several people at once, and share helpers.tests.
- site/ is the page, which starts in site/src/app.stet. It uses Stet's look, data tables, tabs, menus, dialogs, toasts, tooltips and combobox. Stet has no part for charts, so the dots are drawn by hand.

## Putting it online
Stet's pages are experimental, and `stet doc KNOWN.pages` lists their known bugs.

For a hosting service, run `stet release --verify --target x86_64-linux-gnu` and then `stet deploy docker`, which adds a Dockerfile and out/backup. Ship everything in out/, and give it these settings. `stet doc DEPLOY BACKUPS` has the rest.
- HOST=0.0.0.0 serves other machines, and PORT is 8080 by default. HOSTS lists the names that people call it by, separated by commas, such as notes.example.com or a router's nas.lan or nas.fritz.box. The server refuses any other, apart from an address or a local name such as localhost.
- STET_BEHIND_PROXY=https says that a proxy in front of it handles TLS. With no proxy, as on a local network, set it to `none`. Passwords and cookies then travel unencrypted.
- DATA is the folder that it saves in, which has to be on a disk that lasts. After the first start, set DATA_THERE=1, so that it won't start empty if that disk is missing. Back it up with `out/backup --from FOLDER --to NEW_FOLDER`, and never with cp.
- ADMIN_EMAIL and ADMIN_PASSWORD add the owner. Use an address that's yours, since its mail can reset the password. A start with a new address adds another owner, and an address that already has an account changes nothing.
- SMTP is the mail relay's HOST:PORT, and SMTP_LOGIN is user:password@HOST if it needs a login. MAIL_FROM is the sender's address, and SITE_URL is where a mail's links lead.
