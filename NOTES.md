# Notes

## Open questions
There are none.

## Rules that always hold

### Who may see and do what
| | A buyer | Their relative | Sales staff and admins | Anyone else |
|-|-|-|-|-|
| See the offers that were sent, and the contract | Yes | While allowed | Yes | No |
| See drafts, and prepare, revise or withdraw offers | No | No | Yes | No |
| See the buyer's saved stays | Yes | While allowed | No | No |
| Save or remove a stay | Yes | No | No | No |
| Invite a relative, or stop them looking | Yes | No | No | No |
| Accept an offer | Yes | No | No | No |
| Change the buyer's name | No | No | Yes, but never their own | No |

Staff add buyers, and can disable the account of a buyer or a relative. Admins also add staff and give roles.

### Money
- The departure fee never exceeds its cap.
- Nobody gets back less than nothing. They only get back more than they paid to enter through a gain in the home's value.
- An offer is only called the cheapest if no other costs less in that year, under the same guesses.
- A guess never changes an offer, a contract, the departure fee or the charges.
- With no rise, no share and both guesses at 0, the total cost is the departure fee plus the charges as quoted, and the money back is the entry price less the fee.

### Accepting
- An accepted offer keeps its terms, and the name of who accepted it as it was then, forever. Those are the terms that everyone is shown, and its buyer is never removed.
- Only the buyer can accept. A relative never can, and nor can staff.
- A buyer accepts at most one offer. There's no cooling-off period, so nobody can undo an acceptance.
- A buyer gets exactly the terms that they were shown.
- A buyer is never bound to terms that changed while they were confirming, unless they were told so first.
- Nobody accepts a draft, or an offer that has been withdrawn or has expired.
- Only staff prepare offers, and never for themselves.

### Names
- Only sales staff and admins can change a buyer's name, and never their own.
- A change of name leaves the buyer's address, password, link to choose one, saved stays and who may look just as they were.

### Screens
- At any width from 360 pixels, whatever the names, everything in the top bar and the menu can be read and pressed, and the page doesn't scroll sideways.

### Privacy
- A relative can look only while the buyer allows it and is able to stop it. Only the buyer can allow it.
- Sales staff can't see the lengths of stay or the guesses that a buyer tries or saves. That includes admins.
- Nobody who has joined the staff reads a buyer's saved stays, unless they've left it and the buyer has invited them again. README.md gives the one limit to this.

## Other rules that a user would notice
- Nobody joins by themselves. Staff invite buyers, and buyers invite relatives.
- A staff member's address can't be added as a buyer or invited as a relative.
- Add a buyer refuses an address that's already a buyer's under another name than their current one. It says whose it is, and always points to Change name. Nothing changes, and no mail goes.
- Until a buyer has a password, adding them under the same name, ignoring capitals and outer spaces, sends a new link and saves the name as it was typed. Inviting them again under People also sends a new link and saves the name, even if it's someone else's, with no warning. Neither mails the old and new names.
- Inviting anyone again under People also gives them the role in the form, which starts at "member". So it can take a new colleague off the staff, with no message.
- "Make staff" and "Make admin" act at one press, even on a buyer's or a relative's row.
- Add a buyer, at the address of a relative who isn't a buyer, gives their account the name that was typed, with no warning or mail about that. They can still look wherever they could.
- Change name is only for buyers. Once a relative has a password, inviting them again doesn't change the name on their account.
- Change name, on the staff's page for a buyer, works for everyone on the Buyers list, even if they have no password, are disabled, have a contract or have joined the staff.
- A name is saved as typed. One that's blank, or over 100 characters, is refused beside the field. Saving exactly the same name changes nothing and sends no mail.
- A new name shows at once on open pages, and in later mail. Someone else's Family list keeps the name that its owner typed.
- "Accepted by" keeps the name that the buyer had then, even a misspelled one. Everything else shows the new name, including the heading above the contract.
- After Change name, the buyer is mailed the old name and the new one, unless they're disabled. Nobody else is mailed.
- If a colleague changed the name while the form was open, the save is refused, and the form says what the name is now, even after an outage or a new sign-in. Saving again then goes through. A name that was changed and changed back before the page heard of it counts as unchanged.
- While a buyer is disabled, their relatives are strangers to them, with no offers, contract, saved stays or place in the menu. That holds for a buyer who has died, whose family can ask staff for the terms. Enabling the buyer lets the same relatives look again.
- Joining the staff, as staff or admin and by any route, ends all of a relative's permissions for good, and takes them off each buyer's Family list.
- A relative sees the stays that the buyer saves, with their notes and guesses. The buyer is told so before inviting anyone.
- The server's log may say who saved or removed a stay, and when. It doesn't give the year, the guesses or the note.
- One person can be a buyer, and the relative of several other buyers.
- A stay is from 1 to 40 years, and leaving is at the year's end. So leaving in year six is after six years of the fee and 72 monthly charges.
- A buyer can save a stay while they have an open offer or a contract, and can see or remove one at any time.
- A stay is saved with both guesses. A year can be saved again with other guesses, up to 40 stays in all, and each is removed separately. They're listed by year, then change in value, then interest, lowest first.
- A saved stay shows its guesses that aren't 0, and its summary uses its own guesses. Choosing it sets the year and both guesses, on the chooser's page alone.
- The departure fee and its cap are shares of the entry price. The fee grows by the same share each year.
- An offer may have a yearly rise in the monthly charge, from 0 to 10%, and a share for the resident of any gain or loss in the home's value, from 0 to 100%. Both allow two decimals and start at 0, and are listed with the other terms unless they're 0.
- Year 1 is charged as quoted. Each later year's monthly charge is the previous year's, plus the rise on it.
- Whoever looks at a comparison, or a contract's, can guess the yearly change in the home's value, from -10% to 10%, and the yearly interest that the money could have earned, from 0 to 10%. Both go in steps of 0.5, start at 0 on each visit and apply to every offer. One press puts both back to 0.
- The figures beside the staff's offer form always use guesses of 0, and say so. The Preview button opens the comparison, where staff can set their own.
- Each guess has a slider and buttons, like the year's. On a large screen they stay in view with the year. On a smaller one only the year does, so that there's room for a chart.
- The page says that the guesses aren't promises, that staff can't see them, and that the figures make no allowance for inflation. Amounts are in dollars.
- The home's value starts at the entry price, and changes each year by the guessed percentage of the previous year's value. The resident's gain or loss is their share of the difference from the entry price. A loss takes no more than the departure fee leaves.
- Each year's lost interest is the guessed percentage of the entry price, all earlier years' charges and all earlier lost interest, together.
- The money back is the entry price less the departure fee, plus the gain or less the loss. The total cost is the fee, the charges and the lost interest, less the gain or plus the loss.
- A card lists its gain or loss and its lost interest, unless they're 0. A total cost below zero reads "Ahead by" and the amount, and its chart goes below a marked zero line.
- A fraction of a cent is dropped from each year's rise, change in value and interest, and from the gain or loss. So a fall or a loss is rounded toward zero.
- A fee is rounded down to the cent, in the resident's favor.
- Offers that tie are all called the cheapest, and a tie's start and end are both marked as changes.
- No label on a chart covers a line's letter, on a desk screen or a phone.
- With forced colors, as in Windows' contrast themes, the chosen year's box under "Over the years" has the theme's highlight colors.
- A long name wraps, even with no spaces. No figure in a table is cut short.
- The top bar stays in view as the page scrolls, unless it may need more than one row. Above 768 pixels wide, that's with over two links, two buyers who share, or a name of over 20 characters. At 768 or less, the menu is at the foot, unless it has over four links or a name of over 30 characters. Then it joins the top bar, and they scroll with the page.
- A buyer has at most six offers at a time, lettered A to F. An offer keeps its letter until it's withdrawn.
- Staff can revise an offer that has been sent, until the buyer accepts one. Accepting closes all the others.
- If an offer has been revised since the buyer's page first showed it, even before they opened the Accept dialog, their next press of Accept makes no contract. The dialog shows the new terms and says that the offer has changed, whatever has happened to their connection or session. Pressing again accepts, unless it has changed once more.
- If an offer is withdrawn while its Accept dialog is open, the dialog closes with no message.
- The Accept dialog opens at its top, with its heading, the offer's name and the entry price in view. A message that stops a press appears above them, and the dialog scrolls to it.
- Send, Withdraw and Delete are also stopped once, if a colleague has revised the offer since the page first showed it.
- An offer may have a closing time. After that it's left out of the comparison, unless staff extend it.
- A buyer can allow at most eight relatives at a time.
- A buyer can try 30 invitations in any 24 hours, counting those that are refused. A restart of the server resets the count. A refusal may say that an address is staff's, or is disabled.
- Deleting an invitation that was never taken up also deletes that person's offers, and their place as anyone's relative. That and joining the staff are the only ways in which staff end a permission.
- A link to choose a password lasts a week, and inviting that person again replaces it. A buyer's invitation doesn't replace someone else's link while it still works, but the staff's does. So can anyone who gives the address to "Forgot your password?", and the new link is mailed to the invitee. Once it has expired, a buyer's invitation renews it, even for someone whom staff added as a buyer.
- An entry price is from $1 to $100,000,000, and a monthly charge is at most $100,000.
- A buyer is mailed when an offer is sent, even if they're disabled, and is mailed the terms that they accept. A revision or a withdrawal shows on their page, and sends no mail.
- A withdrawn offer goes back to the staff's drafts.
- All staff work with all buyers. Their list of people includes relatives, but doesn't say whose they are or were.
