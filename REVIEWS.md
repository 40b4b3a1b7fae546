# Reviews

## 2027-01-08, at dd25702

### Bugs, worst first
**1. A buyer who signs in again can accept an offer that was revised meanwhile, with no warning.**
- Input: Meg has Classic, at $600,000. She presses "Accept offer A…" and ticks "I understand that this can't be undone". Her session ends, and the sign-in form covers the page. Staff then revise the price to $700,000. She signs in on that form, and presses "Accept this offer".
- Right answer: the press is stopped, and she's told that the offer has changed, as she is when she stays signed in. She agreed to other terms, and an acceptance can't be undone.
- What it did: the dialog came back with the new figures, no notice and the box still ticked. One press made a contract at $700,000.
- Seen in Chromium, where a change of password on another device ended the session. Also seen in a scene, where the session ran out after its 30 days and the cap went from 30% to 60%. A revision that reaches the page before the session ends is stopped.

**2. After signing in again, Change name overwrites a colleague's change.**
- Input: Kit opens Change name and types a name. Kit's session ends. A colleague saves another name. Kit signs in on the form that appears, and presses "Save name".
- Right answer: "If a colleague changed the name while the form was open, the save is refused, and the form says what the name is now" (NOTES.md).
- What it did: it saved Kit's name over the colleague's at the first press, with no message. Seen in Chromium.

**3. A long name makes the page scroll sideways on a phone that's held sideways, or a tablet.**
- Input: name a buyer "Margaret Elizabeth Featherstonehaugh-Cholmondeley", and open her offers as her, at 844 by 390 pixels.
- Right answer: "A long name wraps, even with no spaces, so that a phone doesn't scroll sideways" (NOTES.md).
- What it did: the name in the top bar didn't wrap. The page was 90 pixels too wide, Sign out was off the screen, and the site's name spilled out of the bar. Without "-Cholmondeley" it's 40 too wide at 780. With 100 Ws, her page and her relative's are both over 700 too wide even at 1280. At 360 and 740, all of these fit.

**4. A chart's labels hide each other when the cheapest changes four times in a few years.**
- Input: three offers at $600,000, seen at 360 pixels. A is $2,000 a month with no fee. B is $1,000, with 4% a year capped at 4%. C is $0, with 12% a year capped at 12%. The cheapest changes in years 2, 3, 4 and 5.
- Right answer: each mark can be read, since SPEC.md has the charts mark those years.
- What it did: on both charts, "Year 5 C" covers the letters of "Year 2 A B". With six offers that change in years 2 to 6, and year 40 chosen, "Year 2" and "Year 3" are nearly all hidden, and they're partly covered at 1280 too. The list above the charts is right.

### For the owner to decide
I tried each of these. The first five are in README.md or NOTES.md already.
- **Should People refuse another name at a buyer's address, as Add a buyer does?** Tom Lee had an offer and no password yet. Inviting "Una Lee" at his address under People made the buyer and the offer hers, with no warning and no mail with both names.
- **Should a contract's misspelled name be mendable?** "Accepted by" keeps it for good after Change name.
- **Should old permissions be checked by hand?** A relative who joined and left the staff on an earlier release still read the buyer's saved stay on this one. README.md's remedy worked, but nothing says who needs it.
- **May a buyer learn about other people's accounts?** Inviting an address tells them that it's staff's, or that it's disabled.
- **May whoever runs the server see saved stays?** The log says who saved one, and a note can be read in the data folder. That matters if sales staff run it.
- **Should Add a buyer warn when the address is a relative's, under another name?** Adding "Jo Park" at Rae's address renamed Rae's account to Jo Park, with no warning or mail. That account could still look at Margaret's offers.
- **Should a disabled buyer be mailed about offers?** Staff can send them one, and "You have a new offer" goes out. They can't sign in, and may have died.
- **Should a relative's name be mendable?** Someone invited as "Sis" keeps that on their account and under People. Once they have a password, inviting them again doesn't change it.

### What else I tried, and found right
- **Sums:** 2,880 figures in Chromium's tables, and their "Cheapest" badges, against a separate model. That was six offers, with the largest and smallest, under six pairs of guesses.
- **Strangers:** the offers page, saved stays and Change name as the buyer, a relative, another buyer, staff and a visitor. A relative's and staff's acceptance. Stopping a relative whose page is open.
- **At once:** 16 changes of name, 8 acceptances and 70 invitations. Then a kill and a restart, and 3,000 buyers.
- **Mail:** names with accents, emoji, line breaks and control characters, international addresses, and a relay that defers or refuses some recipients.
- **Forms:** Change name through two colleagues' changes, and short and long outages. Amounts in American and German styles. Closing times at a clock change and in 9999. The guesses after Back, a link and a reload.
