# Reviews

## 2027-01-09, of 69bef8e
Three small bugs. I found no wrong coat, win or verdict, and no way for a client to get their coats from the app early.

### Bugs, worst first
1. **Staff can withdraw a client from an ended trial without the warning, which loses its verdict for good.**
   - Input: a trial has 6 places. Five clients have finished with wins for Glass, and Flo's report is open and blank. A technician presses "Withdraw this client" on Flo's card. While that question is open, the owner ends the trial. A minute later, the technician presses "Withdraw".
   - Right answer: the technician is warned first. NOTES.md says "Before staff withdraw a client from an ended trial, they're warned that it will then have no verdict."
   - What it did: the question still read "If this was a mistake, you can enroll them again", and Flo was withdrawn. The trial became "Ended early, with no verdict", and enrolling Flo again was refused with "This trial is over."
2. **Deleting an invitation erases the name on a final report, and lets that client count twice in the trial.**
   - Input: enroll Ann as a new client, at ann@example.com. She never chooses a password, so her report becomes final on day 22, and enrolling her again is rightly refused. In People, a technician chooses "Delete the invitation" for her, and then enrolls her as a new client at the same address.
   - Right answer: the roster still says whose report that is, and Ann is still refused. NOTES.md says that each client counts once in a trial, and that one whose report was cut short "can't join the trial again".
   - What it did: with no question asked, No. 1 became "Former client". Ann was enrolled as No. 2, and after her second deadline the trial read "Final reports 2" for one person. The first report is always blank, so the wins aren't affected.
3. **While mail is down, a reminder ends a newcomer's only link and leaves them none.**
   - Input: enroll Ann as a new client, and let her invitation arrive. The mail relay goes down at 17:00 on day 3. At 19:00 she opens her invitation, the only one that she has, and chooses a password.
   - Right answer: it works, as it does at 17:00. It's her newest link and says that it lasts a week, and NOTES.md says that she can get in for as long as her report is open.
   - What it did: "This link has been used or has expired." She can't report until mail is back. After an outage of 3½ days from day 17, no link came by itself, though "Forgot your password?" then sent one.

### For the owner to decide
Each of these looks deliberate, and I saw each happen.
- **Withdrawals can put one coat on every dominant hand, and the trial still gets a verdict.** Enroll 11 right-handers for 6 places, and withdraw every second one. If each right hand chips first, it reads "Diamond lasts longer", though Glass was on all six. The staff's figures show that, but the headline has no warning.
- **Staff can withdraw a blank report as late as its deadline.** I did it on day 20. By then a technician who knows the coats may have seen the client's nails, and so can drop a result.
- **A client can finish on day 0, and see their coats while they're wearing them.** Their report is cut short and frees its place. But whoever was enrolled just before or after them can work out their own coats from it.
- **"Done" on the paint card opens the list of trials, with the client at the table.** It shows that trial's score and places, as in "Glass is ahead so far", which clients aren't meant to see yet.
- **Inviting the address of a client who has no password yet renames them,** with no question asked. Inviting "Zed" at Ann's address put Zed on her open enrollment.
- **Two coats can look exactly alike.** "Top Coat" with one space and with two are accepted, and the title reads "Top Coat vs. Top Coat".
- **Former staff can join a trial that they've seen, under a second address,** as README.md says.
- **An older trial's "clearly ahead" comes by luck in 13% of trials by 30 wins,** if it's looked at after each. I worked that out again, and README.md's figure is right.

### What else I tried, and found right
- The built server, with 520 newcomers for 500 places, 16 at a time. Just 500 got in, each with their own card and one invitation, and the coats alternated. The roster took 12 ms, and was the same after a kill.
- The wins needed at every size from 6 to 500, whose weighted sum matches exact arithmetic.
- A visitor, a client and a demoted technician on the staff's screens, Back after signing out, and two owners removing each other at once.
- Lost, late and repeated requests on finishing and on setting up a trial. A report that changes on another device while a question is open, and reporting while offline.
- A full disk, a power cut just after the last report, and a server that's down across a deadline.
- Changing the search after picking a client, a client whom someone else enrolls first, odd addresses, odd time zones, and bad turns in a card's address.
- The screens at 320 and 360 px, with real names of 40 characters. A name that's one unbroken word of 40 Ws makes several scroll sideways, but the earlier trials still fit.

## 2027-01-09, of ae245a4
A second look at the same code, where the first didn't go. Two more small bugs. I found no wrong coat, win or verdict in what the server saves or sends.

### Bugs, worst first
1. **With both coats named in Hebrew or Arabic, a client's earlier trial reads as if the losing coat were ahead.**
   - Input: the first coat is זכוכית (Glass), and the second is יהלום (Diamond). Three clients finish, with one win for Glass and two for Diamond. One of them looks at "Your earlier trials" in Chromium.
   - Right answer: it reads that Diamond is ahead so far. The ticket says that an entry's headline is the one that staff see.
   - What it did: with the names put into English, the line is drawn from left to right as "Diamond · 2 Diamond ,1 Glass is ahead so far". Arabic names do the same. It only shows in a picture, since the page's text is in the right order.
2. **"Send a new link" undoes another owner's change of role, and can make someone an owner.**
   - Input: an owner invites Uma as an owner and leaves People open, and then their device goes offline. A second owner makes Uma a client. Five minutes later the first chooses "Send a new link" for her, and is back online 5 seconds after that.
   - Right answer: Uma stays a client, or the press is refused as out of date. Nobody asked to change her role, which the screen otherwise asks them to confirm.
   - What it did: Uma chose a password by the new link, and signed in as an owner. If the second owner deletes her invitation while the request is on its way, that comes back too, as an owner's.

### For the owner to decide
Each of these may be deliberate, and I saw each happen.
- **Reports that are cut short can put one coat on every dominant hand, and the staff's figure still looks even.** Enroll 11 right-handers for 6 places, and have every second one finish on day 0. If the other six each chip first on the right, it reads "Diamond lasts longer", though Glass was on all six of those hands. "On the dominant hand" reads Glass 6, Diamond 5, since it counts the five that gave up their places. After withdrawals, as in the first review, it does show the imbalance.
- **A chip on the last day can cost a trial its verdict.** In 6 places, Glass lasts all 14 days on everyone. Diamond chips on day 10 for five clients, and on day 14 for the sixth. The sixth holds a place with no winner, even if they report on day 16, and the trial reads "No clear difference".
- **A newcomer's mistyped address can't be corrected, and only the log says that their invitation was refused.** They hold a place meanwhile. Withdrawing them and enrolling them again gave them the next turn, and so the opposite coats to those just painted.
- **One client's agreement and dominant hand stay in the form for the next.** Pick Ann, choose "Left hand", tick that she has agreed, and then pick Bo instead. One press enrolls Bo as left-handed and as having agreed.
- **The roster and the card show no email address,** so two clients called Ann who were enrolled by one technician on one day differ only by their numbers. Staff could withdraw the wrong one.
- **A new ADMIN_EMAIL adds an owner even while another can sign in,** though README.md only mentions the case where none can. So correcting a mistyped one leaves that address an owner until someone removes it.
- **An owner can be mailed many more times than twice.** A relay that takes each mail and hangs up before confirming it was given "A trial is over" 20 times in two hours.
- **A name that ends in a number runs into its wins,** as in "Gel 1 1, Gel 2 2".

### What else I tried, and found right
- The released server on a journal that was cut short, emptied, removed or changed by one bit, and with its folder missing or in use by another server. It refused to start each time. It worked through a link.
- A store from the build at 6a15715, which kept its coats and sessions. ADMIN_EMAIL naming a client or a demoted owner gave them no role.
- Twelve addresses that the relay kept putting off, which didn't delay a good one. The owner's mail after two hours of refusals. Joining, or asking for a link, at an invited address.
- A half-filled enrollment after Back, a reload or a closed tab, with the plan changed meanwhile. Lost replies for the last place, and odd names in the client picker.
- Midnight, or the end of a session, while a dialog is open. A tab hidden for three days, a browser on either side of the date line, and a client who signs in over a disabled technician's card.
- Random steps in Chromium as the owner, a technician and a client. The chart for 42 days, on a phone and in the dark. With 500 clients it loaded in under a second, on a processor slowed four times.
- A double tap on "It chipped". In a scene, the second tap can pick a day in the dialog, but Chromium on the real server dropped it at every gap that I tried up to 0.4 s.

I couldn't try `stet deploy docker` or out/backup, since the tool that writes them isn't installed.
