# Notes

## Rules that always hold

### Who may see and do what
| | A buyer | Their relative | Sales staff and admins | Anyone else |
|-|-|-|-|-|
| See the offers that were sent, and the contract | Yes | While allowed | Yes | No |
| See drafts, and prepare, revise or withdraw offers | No | No | Yes, but never their own | No |
| See the buyer's saved stays | Yes | While allowed | No | No |
| Save or remove a stay | Yes | No | No | No |
| Invite a relative, or stop them looking | Yes | No | No | No |
| Accept an offer | Yes | No | No | No |
| Change the buyer's name | No | No | Yes, but never their own | No |

Nobody gets an account without an invitation, apart from the admin in the server's settings. Staff add buyers, and can disable the account of a buyer or a relative. Admins also add staff and give roles.

### Money
- The departure fee never exceeds its cap.
- Nobody gets back less than nothing. They only get back more than they paid to enter through a gain in the home's value.
- An offer is only called the cheapest if no other costs less in that year, under the same guesses.
- A guess never changes an offer, a contract, the departure fee or the charges.
- With no rise, no share and both guesses at 0, the total cost is the departure fee plus the charges as quoted, and the money back is the entry price less the fee.

### Accepting
- An accepted offer keeps its terms, and the name of who accepted it as it was then, forever. Those are the terms that everyone is shown, and its buyer is never removed.
- A buyer accepts at most one offer. There's no cooling-off period, so nobody can undo an acceptance.
- A buyer gets exactly the terms that they were shown, and is never bound to terms that changed while they were confirming, unless they were told so first.
- Nobody accepts a draft, or an offer that has been withdrawn or has expired.

### Names
- A change of name leaves the buyer's address, password, link to choose one, saved stays and who may look just as they were.

### Screens
- At any width from 360 pixels, whatever the names, everything in the top bar and the menu can be read and pressed, and the page doesn't scroll sideways.

### Privacy
- A relative can look only while the buyer allows it and is able to stop it.
- Sales staff can't see the lengths of stay or the guesses that a buyer tries or saves. That includes admins.
- Nobody who has joined the staff reads a buyer's saved stays, unless they've left it and the buyer has invited them again. README.md gives the one limit to this.

## Other rules that a user would notice

### Staff and roles
- All staff work with all buyers. Their list of people includes relatives, but doesn't say whose they are or were.
- "Make staff" and "Make admin" act at one press, even on a buyer's or a relative's row.

### Invitations
- A staff member's address can't be added as a buyer or invited as a relative. A refusal may say that an address is staff's, or is disabled.
- A link to choose a password lasts a week. Inviting that person again, or giving their address to "Forgot your password?", ends it and mails them a new one. But a buyer's invitation never replaces someone else's link while that still works.
- Add a buyer refuses an address that's already a buyer's, unless they have no password yet and the name is their current one, ignoring capitals and outer spaces. If the name is another, it says whose the address is, and points to Change name. A refusal changes nothing and sends no mail.
- Inviting someone again under People gives them the role in the form, which starts at "member". So it can take a new colleague off the staff, with no message.
- Deleting an invitation that was never taken up also deletes that person's offers.

### Relatives
- A buyer can allow eight relatives at a time, and can try 30 invitations in any 24 hours, counting those that are refused. A restart of the server resets that count.
- One person can be a buyer, and the relative of several other buyers.
- A relative sees the buyer's saved stays, with their notes and guesses. The buyer is told so before inviting anyone.
- While a buyer is disabled, their relatives are strangers to them, with no offers, contract, saved stays or place in the menu. That holds for a buyer who has died, whose family can ask staff for the terms. Enabling the buyer lets the same relatives look again.
- Staff end a relative's permissions in just two ways: by deleting their unused invitation, or by making them staff or admin, by any route. Either takes them off each buyer's Family list for good.

### Names
- A name is saved as typed. One that's blank, or over 100 characters, is refused beside the field.
- Change name, on the staff's page for a buyer, works for everyone on the Buyers list and nobody else. It works even if they have no password, are disabled, have a contract or have joined the staff.
- Change name mails the old name and the new one to the buyer alone, unless they're disabled. Saving exactly the same name changes nothing and sends no mail.
- Add a buyer and an invitation under People give the account the name that was typed, with no warning or mail about that. So Add a buyer renames a relative who isn't yet a buyer, and People renames anyone who has no password yet. A buyer's invitation only names an account that's new.
- A new name shows at once on open pages, and in later mail. It doesn't reach "Accepted by", even to mend a misspelling, or someone else's Family list, which keeps the name that its owner typed.

### Offers
- An entry price is from $1 to $100,000,000, and a monthly charge is at most $100,000. Amounts are in dollars.
- An offer may have a yearly rise in the monthly charge, from 0 to 10%, and a share for the resident of any gain or loss in the home's value, from 0 to 100%. Both allow two decimals and start at 0, and are listed with the other terms unless they're 0.
- A buyer has at most six offers at a time, lettered A to F, counting those that have expired. An offer keeps its letter until it's withdrawn, and then goes back to the staff's drafts.
- An offer may have a closing time. After that it's left out of the comparison, unless staff extend it.
- Staff can revise an offer that has been sent, until the buyer accepts one. Accepting closes all the others.
- A buyer is mailed when an offer is sent, even if they're disabled, and is mailed the terms that they accept. A revision or a withdrawal shows on their page, and sends no mail.

### Accepting, and other presses after someone else's change
- Accept, Send, Withdraw and Delete are stopped once if the offer has been revised since the page first showed it, even before a dialog opened. So is Save name, if a colleague changed the name while the form was open. The page shows the new terms and says that the offer has changed, or says what the name is now, whatever has happened to the connection or the session. The next press goes through, unless there's been another change.
- A change that was undone again stops a press too, unless it was to a name and the page never heard of it.
- The Accept dialog opens at its top, with its heading, the offer's name and the entry price in view. A message that stops a press appears above them, and the dialog scrolls to it. If the offer is withdrawn, the dialog closes with no message.

### The sums
- A stay is from 1 to 40 years, and leaving is at the year's end. So leaving in year six is after six years of the fee and 72 monthly charges.
- The departure fee and its cap are shares of the entry price. The fee grows by the same share each year.
- Year 1 is charged as quoted. Each later year's monthly charge is the previous year's, plus the rise on it.
- The home's value starts at the entry price, and changes each year by the guessed percentage of the previous year's value. The resident's gain or loss is their share of the difference from the entry price. A loss takes no more than the departure fee leaves.
- Each year's lost interest is the guessed percentage of the entry price, all earlier years' charges and all earlier lost interest, together.
- The total cost is the fee, the charges and the lost interest, less the gain or plus the loss.
- A fraction of a cent is dropped from the fee, from each year's rise, change in value and interest, and from the gain or loss. So a fall or a loss is rounded toward zero.

### Guesses and the comparison
- Whoever looks at a comparison, or a contract's, can guess the yearly change in the home's value, from -10% to 10%, and the yearly interest that the money could have earned, from 0 to 10%. Each has a slider and buttons, like the year's, and goes in steps of 0.5. Both start at 0 on each visit and apply to every offer, and one press puts both back to 0.
- The page says that the guesses aren't promises, that staff can't see them, and that the figures make no allowance for inflation.
- The figures beside the staff's offer form always use guesses of 0, and say so. The Preview button opens the comparison, where staff can set their own.
- A card lists its gain or loss and its lost interest, unless they're 0. A total cost below zero reads "Ahead by" and the amount, and its chart goes below a marked zero line.
- Offers that tie are all called the cheapest, and a tie's start and end are both marked as changes.

### Saved stays
- A buyer can save a stay while they have an open offer or a contract, and can see or remove one at any time.
- A stay is saved with both guesses. A year can be saved again with other guesses, up to 40 stays in all, and each is removed separately. They're listed by year, then change in value, then interest, lowest first.
- A saved stay shows its guesses that aren't 0, and its summary uses its own guesses. Choosing it sets the year and both guesses, on the chooser's page alone.

### Screens
- A long name wraps, even with no spaces. No figure in a table is cut short, and no label on a chart covers a line's letter.
- On a large screen the guesses stay in view with the year. On a smaller one only the year does, so that there's room for a chart.
- The top bar stays in view as the page scrolls, unless it may need more than one row. Above 768 pixels wide, that's with over two links, two buyers who share, or a name of over 20 characters. At 768 or less, the menu is at the foot, unless it has over four links or a name of over 30 characters. Then it joins the top bar, and they scroll with the page.
- With forced colors, as in Windows' contrast themes, the chosen year's box under "Over the years" has the theme's highlight colors.
