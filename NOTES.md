# Notes

## Open questions
- **Has any relative already joined the staff and left it again?** Earlier releases saved no history of roles, so such a person looks like any other relative, and keeps their permissions. If there is one, an admin can end them by making that person staff and then a member again.

## Rules that always hold

### Who may see and do what
| | A buyer | Their relative | Sales staff and admins | Anyone else |
|-|-|-|-|-|
| See the offers that were sent, and the contract | Yes | While allowed | Yes | No |
| See drafts, and prepare, revise or withdraw offers | No | No | Yes | No |
| See the buyer's saved stays | Yes | While allowed | No | No |
| Save or remove a stay | Yes | No | No | No |
| Invite a relative, or stop them looking | Yes | No | No | No |
| Accept an offer | Yes | No | No | No |

Staff add buyers, and can disable the account of a buyer or a relative. Admins also add staff and give roles.

### Money
- The departure fee never exceeds its cap.
- Nobody gets back less than nothing, or more than they paid to enter.
- An offer is only called the cheapest if no other costs less in that year.

### Accepting
- An accepted offer keeps its terms, and the name of who accepted it, forever. Those are the terms that everyone is shown, and its buyer is never removed.
- Only the buyer can accept. A relative never can, and nor can staff.
- A buyer accepts at most one offer. There's no cooling-off period, so nobody can undo an acceptance.
- A buyer gets exactly the terms that they were shown.
- Nobody accepts a draft, or an offer that has been withdrawn or has expired.
- Only staff prepare offers, and never for themselves.

### Privacy
- A relative can look only while the buyer allows it and is able to stop it. Only the buyer can allow it.
- Sales staff can't see the lengths of stay that a buyer tries or saves. That includes admins.
- Nobody who has joined the staff reads a buyer's saved stays, unless they've left it and the buyer has invited them again.

## Other rules that a user would notice
- Nobody joins by themselves. Staff invite buyers, and buyers invite relatives.
- A staff member's address can't be added as a buyer or invited as a relative.
- Add a buyer refuses an address that's already a buyer's under another name, and says whose it is. Nothing changes, and no mail goes.
- Until a buyer has a password, adding them under the same name, ignoring capitals and outer spaces, sends a new link and saves the name as it was typed. Inviting them again under People mends a misspelled name.
- While a buyer is disabled, their relatives are strangers to them, with no offers, contract, saved stays or place in the menu. That holds for a buyer who has died, whose family can ask staff for the terms. Enabling the buyer lets the same relatives look again.
- Joining the staff, as staff or admin and by any route, ends all of a relative's permissions for good, and takes them off each buyer's Family list.
- A relative sees the stays that the buyer saves, with their notes. The buyer is told so before inviting anyone.
- The server's log may say who saved or removed a stay, and when. It doesn't give the year or the note.
- One person can be a buyer, and the relative of several other buyers.
- A stay is from 1 to 40 years, and leaving is at the year's end. So leaving in year six is after six years of the fee and 72 monthly charges.
- A buyer can save a stay while they have an open offer or a contract, and can see or remove one at any time.
- The departure fee and its cap are shares of the entry price. The fee grows by the same share each year.
- The figures have no inflation, interest or capital gain, and the page says so. Amounts are in dollars.
- The total cost is the departure fee plus the monthly charges. The money back is the entry price less the departure fee.
- A fee is rounded down to the cent, in the resident's favor.
- Offers that tie are all called the cheapest, and a tie's start and end are both marked as changes.
- No label on a chart covers a line's letter, on a desk screen or a phone.
- A long name wraps, even with no spaces, so that a phone doesn't scroll sideways.
- A buyer has at most six offers at a time, lettered A to F. An offer keeps its letter until it's withdrawn.
- Staff can revise an offer that has been sent, until the buyer accepts one. Accepting closes all the others.
- An offer may have a closing time. After that it's left out of the comparison, unless staff extend it.
- A buyer can allow at most eight relatives at a time.
- A buyer can try 30 invitations in any 24 hours, counting those that are refused. A restart of the server resets the count. A refusal may say that an address is staff's, or is disabled.
- Deleting an invitation that was never taken up also deletes that person's offers, and their place as anyone's relative. That and joining the staff are the only ways in which staff end a permission.
- A link to choose a password lasts a week, and inviting that person again replaces it. A buyer can't replace someone else's link while it still works, but staff can. Once it has expired, a buyer's invitation renews it, even for someone whom staff added as a buyer.
- An entry price is from $1 to $100,000,000, and a monthly charge is at most $100,000.
- Once a buyer has accepted an offer, their name can't change anywhere in the app.
- A buyer is mailed when an offer is sent, and is mailed the terms that they accept. A revision or a withdrawal shows on their page, and sends no mail.
- A withdrawn offer goes back to the staff's drafts.
- All staff work with all buyers. Their list of people includes relatives, but doesn't say whose they are or were.
