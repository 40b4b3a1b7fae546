# Reviews
Of the bugs below, only number 4 is still there. The owner has settled every question by keeping the program as it is.

## 2027-01-08, at dd25702

### Bugs, worst first
**1. A buyer who signs in again can accept an offer that was revised meanwhile, with no warning.**
- Input: Meg has Classic, at $600,000. She presses "Accept offer A…" and ticks "I understand that this can't be undone". Her session ends, and the sign-in form covers the page. Staff then revise the price to $700,000. She signs in on that form, and presses "Accept this offer".
- Right answer: the press is stopped, and she's told that the offer has changed, as she is when she stays signed in. She agreed to other terms, and an acceptance can't be undone.
- What it did: the dialog came back with the new figures, no notice and the box still ticked. One press made a contract at $700,000.
- Seen in Chromium, where a change of password on another device ended the session. Also seen in a scene, where the session ran out after its 30 days and the cap went from 30% to 60%. A revision that reaches the page before the session ends is stopped.

**2. After signing in again, Change name overwrites a colleague's change.**
- Input: Kit opens Change name and types a name. Kit's session ends. A colleague saves another name. Kit signs in on the form that appears, and presses "Save name".
- Right answer: "If a colleague changed the name while the form was open, the save is refused, and the form says what the name is now" (NOTES.md).
- What it did: it saved Kit's name over the colleague's at the first press, with no message. Seen in Chromium.

**3. A long name makes the page scroll sideways on a phone that's held sideways, or a tablet.**
- Input: name a buyer "Margaret Elizabeth Featherstonehaugh-Cholmondeley", and open her offers as her, at 844 by 390 pixels.
- Right answer: "A long name wraps, even with no spaces, so that a phone doesn't scroll sideways" (NOTES.md).
- What it did: the name in the top bar didn't wrap. The page was 90 pixels too wide, Sign out was off the screen, and the site's name spilled out of the bar. Without "-Cholmondeley" it's 40 too wide at 780. With 100 Ws, her page and her relative's are both over 700 too wide even at 1280. At 360 and 740, all of these fit.

**4. A chart's labels hide each other when the cheapest changes four times in a few years.**
- Input: three offers at $600,000, seen at 360 pixels. A is $2,000 a month with no fee. B is $1,000, with 4% a year capped at 4%. C is $0, with 12% a year capped at 12%. The cheapest changes in years 2, 3, 4 and 5.
- Right answer: each mark can be read, since SPEC.md has the charts mark those years.
- What it did: on both charts, "Year 5 C" covers the letters of "Year 2 A B". With six offers that change in years 2 to 6, and year 40 chosen, "Year 2" and "Year 3" are nearly all hidden, and they're partly covered at 1280 too. The list above the charts is right.

### For the owner to decide
I tried each of these. The first five are in README.md or NOTES.md already.
- **Should People refuse another name at a buyer's address, as Add a buyer does?** Tom Lee had an offer and no password yet. Inviting "Una Lee" at his address under People made the buyer and the offer hers, with no warning and no mail with both names.
- **Should a contract's misspelled name be mendable?** "Accepted by" keeps it for good after Change name.
- **Should old permissions be checked by hand?** A relative who joined and left the staff on an earlier release still read the buyer's saved stay on this one. README.md's remedy worked, but nothing says who needs it.
- **May a buyer learn about other people's accounts?** Inviting an address tells them that it's staff's, or that it's disabled.
- **May whoever runs the server see saved stays?** The log says who saved one, and a note can be read in the data folder. That matters if sales staff run it.
- **Should Add a buyer warn when the address is a relative's, under another name?** Adding "Jo Park" at Rae's address renamed Rae's account to Jo Park, with no warning or mail. That account could still look at Margaret's offers.
- **Should a disabled buyer be mailed about offers?** Staff can send them one, and "You have a new offer" goes out. They can't sign in, and may have died.
- **Should a relative's name be mendable?** Someone invited as "Sis" keeps that on their account and under People. Once they have a password, inviting them again doesn't change it.

### What else I tried, and found right
- **Sums:** 2,880 figures in Chromium's tables, and their "Cheapest" badges, against a separate model. That was six offers, with the largest and smallest, under six pairs of guesses.
- **Strangers:** the offers page, saved stays and Change name as the buyer, a relative, another buyer, staff and a visitor. A relative's and staff's acceptance. Stopping a relative whose page is open.
- **At once:** 16 changes of name, 8 acceptances and 70 invitations. Then a kill and a restart, and 3,000 buyers.
- **Mail:** names with accents, emoji, line breaks and control characters, international addresses, and a relay that defers or refuses some recipients.
- **Forms:** Change name through two colleagues' changes, and short and long outages. Amounts in American and German styles. Closing times at a clock change and in 9999. The guesses after Back, a link and a reload.

## 2027-01-08, a second review, at 7996a78
The code is the same as in the review above, so its four bugs stand. I saw each of these in Chromium, against the built server.

### Bugs, worst first
**5. A buyer who stays signed in can accept a revised offer with no warning, after a short outage.**
- Input: Meg has Classic, at $600,000, and her connection drops. She presses "Save year 6", then "Accept offer A…", and ticks the box. Staff revise the price to $700,000. Her connection comes back while the page is still trying to save the stay. She presses "Accept this offer".
- Right answer: the press is stopped, and she's told that the offer has changed. She agreed to other terms, and an acceptance can't be undone.
- What it did: the dialog's figures changed, with no notice and the box still ticked. One press made a contract at $700,000, in all 10 tries. Removing a stay does it too.
- The press is stopped if she wasn't saving a stay, or if the page had given up on that save. No session ends, so this isn't bug 1's input, and README.md's "Where the proofs stop" doesn't mention it.

**6. After such an outage, Change name overwrites a colleague's change.**
- Input: Kit's connection drops on the page for "Margret". Kit presses Send on a draft, opens Change name and types "Margret Hall". A colleague saves "Margaret Hill". The connection comes back a few seconds later, and Kit presses "Save name".
- Right answer: "If a colleague changed the name while the form was open, the save is refused, and the form says what the name is now" (NOTES.md).
- What it did: it saved "Margret Hall" at the first press, with no message.

**7. On a phone or a small laptop, the Accept dialog opens with the offer's name and price out of sight.**
- Input: an offer with a yearly rise, a share and 198 characters under "What's included". Press "Accept offer A…" in a window of 390 by 664 pixels.
- Right answer: it opens at its top. It's the buyer's last look at which offer they're accepting, and at what price.
- What it did: it opened scrolled down to the box and the buttons. Its heading, the offer's name, the entry price and the monthly charge were above the top, and she could accept without scrolling up to them.
- The name and the price are also out of sight at 1366 by 650, and for the plainest offer at 844 by 390. With 1,000 characters included, none of the figures shows on a phone.

**8. On a tablet, the relative of two buyers presses the second one's name and gets their own account.**
- Input: Margaret Thompson and Edward Thompson both invite Rachel Thompson. She opens the site at 820 by 1180 pixels, or 844 by 390, and presses the middle of "Edward Thompson" in the menu.
- Right answer: his offers open, and his name can be read. "One person can be a buyer, and the relative of several other buyers" (NOTES.md).
- What it did: her own name and initials were drawn over his, and the press opened "Your account". It works at 768 and 1024. With three buyers, the page also scrolls sideways at 820, and the third is still covered at 1024. Unlike bug 3, this needs no long name.

**9. With high contrast on, the box for the chosen year's cheapest offer can't be read.**
- Input: open two or more offers with forced colors on, as Windows' contrast themes have them. I used Chromium's emulation of that.
- Right answer: it can be read, like the boxes beside it. Most buyers are over 70, and some will need that setting.
- What it did: under "Over the years", "Cheapest in years 1 to 8" and "Gradual" were white on pale green in the light theme, and black on dark green in the dark one. Only the letter was clear.

### For the owner to decide
- **Should "Make staff" and "Make admin" ask first?** They're beside Disable on each buyer's and relative's row, and act at one press. A slip lets that person see every buyer's offers, and ends a relative's permissions for good.
- **May anyone end an invitee's link?** NOTES.md says that a buyer can't replace someone else's. But a visitor who gave the address to "Forgot your password?" 11 minutes later ended it, and so could a buyer. The invitee is mailed a new one.
- **Should inviting someone again keep their role?** The form under People starts at "member". Sending a new colleague another link that way took them off the staff, with no message.
- **Should a buyer be told why the Accept dialog has closed?** If the offer is withdrawn while it's open, it goes with no message.
- **Should Accept be stopped by a revision from before the dialog opened?** If her page was already open, she reads the new terms in the dialog, and is then told that "this has changed since you opened it". That's safe, but she has no change to find.

### What else I tried, and found right
- **Accepting:** a double click after a revision, two revisions in a row, a slow connection, a second tab, and a press during an outage while the offer was revised or withdrawn, or another was accepted. An offer that expires on an open page.
- **The offer forms:** a closing date with no time, odd amounts, copies after abandoned typing, Back and a reload, and a colleague's revision, including one while signed out.
- **Double clicks** on Save draft, Send, Remove, Stop sharing, Disable and Make staff.
- **A shared computer:** signing out in one of two tabs and while offline, Back afterwards, and staff signing in over a buyer's ended session. No saved stay or typing showed. Demoting staff whose pages are open.
- **Invitations:** the daily limit hour by hour, one that arrives after Stop sharing, staff acting on an invited admin, and addresses in capitals or with spaces.
- **Pages:** the tables as offers come and go, the print layout, searching Buyers with accents, invisible names, and markup in a note.
- **Running it:** ADMIN_EMAIL set to a buyer's or an invitee's address, a data file cut short, and two servers on one folder. `stet release` passes. I couldn't try `--verify`, `stet deploy docker` or out/backup, since their tools weren't installed.
