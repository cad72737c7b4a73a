# Left Hand, Right Hand

A web app with which a nail salon finds out which of two clear top coats lasts longer. Willing clients wear one on each hand, so someone who is hard on their nails is equally hard on both.

- **The owner** sets up a trial, invites technicians, and watches the score. Each client is drawn as a pair of connected dots, and the app says whether a lead could be luck.
- **A technician** enrolls a client, and is shown which coat goes on which hand.
- **A client** says when each hand first chips, or that it's still perfect, and is reminded by mail. Once their report is final, they see which coat was which.

NOTES.md has the rules, and the questions that the brief left open.

## Starting it

    ADMIN_EMAIL=you@example.com ADMIN_PASSWORD=a-long-password stet run --watch

Open http://127.0.0.1:8081, and sign in with those as the owner. Mail is printed instead of sent, so look there for invitations. It also starts with no settings, but then has no owner. It needs Node 22.15 or later.

Anyone can join as a client. Owners can demote or disable each other.

    stet prove --thorough             # proves the claims
    stet test --thorough --scripts    # runs the tests
    stet accept                       # records the saved types, after they change

## What's proved
For any reports, in share/:
- A hand wins exactly when it was confirmed intact on a later day than the other chipped. If the client is honest, the winner really did chip later, however seldom they checked.
- A coat's wins are the final reports in which its hand won, and no pair of hands is left out of the tally or counted twice. Gathering the pairs, without the withdrawn ones, is only tested.
- From one turn to the next, the coat on the dominant hand alternates.

For every mutation and job, in src/state.stet and src/rules.stet:
- Each enrollment takes its trial's next turn, and is never removed or given another client, dominant hand or date. Only staff enroll, and only while the trial is enrolling.
- Only the owner changes a trial. Once someone is enrolled, its plan and the coin toss that started the alternation are fixed.
- Only the client changes their report, and never to a day that hasn't come or is after the last. Working out what day it is at the salon is only tested.
- Nobody else can make a report final before its deadline, or withdraw it while it has a chip. A final or withdrawn report never changes.

For every query, in src/access.stet:
- The coats follow from that toss, which only one function can read. It refuses everyone but staff, and clients who have a final report in that trial.

## What's checked on every change
Nobody with an open report is on the staff. A client has at most one open report, and counts once in a trial.

## What's only tested
That the server accepts what it should, since the rules above only say what it refuses. That each query asks on behalf of the real caller, and that a blind client gets the very same replies whichever way round their coats are. That clients don't see each other's names, and can't be locked out while their report is open. Simultaneous enrollments, lost replies, crashes, deadlines, reminders, the chance of luck, accounts, and all that the screens show, including the chart.

## The code
- share/ has what both sides need: who wins, which coat goes where, and the tally.
- src/ is the server. Start with state.stet, rules.stet and access.stet. The .tests files beside them open the real page for several people at once.
- site/ is the page, which starts in site/src/app.stet. It uses Stet's look, data tables, tabs, menus, dialogs, toasts and combobox. Stet has no part for charts, so the dots are drawn by hand. Its tooltips were left out, since a chart row already shows its result, and a plain `title` gives the exact days.

## Putting it online
Stet's pages are experimental, and `stet doc KNOWN.pages` lists their known bugs.

For a hosting service, run `stet release --verify --target x86_64-linux-gnu` and then `stet deploy docker`, which adds a Dockerfile and out/backup. Ship everything in out/, and give it these settings. `stet doc DEPLOY BACKUPS` has the rest.
- HOST=0.0.0.0 serves other machines, and PORT is 8080 by default. HOSTS lists the names that people call it by, separated by commas, such as notes.example.com or a router's nas.lan or nas.fritz.box. The server refuses any other, apart from an address or a local name such as localhost.
- STET_BEHIND_PROXY=https says that a proxy in front of it handles TLS. With no proxy, as on a local network, set it to `none`. Passwords and cookies then travel unencrypted.
- DATA is the folder that it saves in, which has to be on a disk that lasts. After the first start, set DATA_THERE=1, so that it won't start empty if that disk is missing. Back it up with `out/backup --from FOLDER --to NEW_FOLDER`, and never with cp.
- ADMIN_EMAIL and ADMIN_PASSWORD add the owner. Use an address that's yours, since its mail can reset the password. If no owner can sign in, a new address adds another.
- SMTP is the mail relay's HOST:PORT, and SMTP_LOGIN is user:password@HOST if it needs a login. MAIL_FROM is the sender's address, and SITE_URL is where a mail's links lead.
