# If I Leave in Year Six

This is a retirement village's web portal. It shows someone who is thinking of moving in what each contract would cost them, and what they'd get back, if they left in any year from 1 to 40.

Sales staff send a buyer offers. Each has an entry price, a monthly charge and a departure fee that grows every year up to a cap. An offer may also raise its charge each year, and share the change in the home's value. The buyer tries different years of leaving, and can guess at that change and at the interest that their money could have earned. Charts mark the years in which the cheapest offer changes. The buyer can save a year to come back to, let a relative look, and accept one offer. Staff can't see the years or the guesses that a buyer tries.

SPEC.md is the owner's brief, and NOTES.md has the rules in detail.

## Try it
You need Stet, and Node 22.15 or later. Start the server from this folder:

    ADMIN_EMAIL=admin@example.com ADMIN_PASSWORD=try-the-portal stet run

It saves its data in the folder data/, and prints each mail in the terminal instead of sending it.

1. Open http://127.0.0.1:8080, and sign in as `admin@example.com` with the password `try-the-portal`.
2. Press **Add a buyer**. Enter the name `Meg` and the email `meg@example.com`, and press **Add buyer**.
3. Press **New offer**, fill in the Classic column below, and press **Save draft**. Leave the other fields as they are. Then press **Send** on its card.
4. Do the same with the Gradual column.

   | Field | Classic | Gradual |
   |-|-|-|
   | Name of the offer | Classic | Gradual |
   | Home | Villa 12 | Villa 12 |
   | Entry price ($) | 600000 | 650000 |
   | Monthly charge ($) | 600 | 700 |
   | Departure fee each year (% of price) | 5 | 3 |
   | Cap on the fee (% of price) | 30 | 36 |

5. In the terminal, find the mail to Meg with a link that starts `http://127.0.0.1:8080/reset#`, and open that link, without its quotation marks. Enter the password `megs-own-password`, and press **Set password** and then **Sign in with it**.
6. Sign in as `meg@example.com` with that password.

Meg's page opens at "If I leave in year 6", where Gradual is the cheapest. When she moves the slider to year 9, Classic is. She should see these figures:

| Year | Offer | Money back | Departure fee | Monthly charges | Total cost |
|-|-|-|-|-|-|
| 6 | A, Classic | $420,000 | $180,000 | $43,200 | $223,200 |
| 6 | B, Gradual | $533,000 | $117,000 | $50,400 | $167,400 |
| 9 | A, Classic | $420,000 | $180,000 | $64,800 | $244,800 |
| 9 | B, Gradual | $474,500 | $175,500 | $75,600 | $251,100 |

Under "Over the years", Gradual is "Cheapest in years 1 to 8" and Classic is "Cheapest in years 9 to 40", and both charts mark year 9. From here she can invite a relative under **Family**, or accept an offer at the foot of the page.

An admin adds sales staff and other admins under **People**. Any admin can demote or disable any other. Press Ctrl-C to stop the server, and delete data/ to start afresh.

## Known limits
- **A permission from an early release may have outlived a spell on the staff.** Joining the staff ends a relative's permissions. But anyone who joined the staff and left it again before the release that brought in that rule keeps theirs, since no history of roles was saved. An admin can end them by making that person staff and then a member again.
- **A chart's labels hide each other when the cheapest offer changes several years running,** as it may four times in four years on a phone. The boxes above the charts still give every change.
- **With forced colors, as in Windows' contrast themes, the charts' upright line for the chosen year disappears.** The dots on each offer's line still mark that year.

## What's proved
A proof covers every possible input. To check the proofs and then the tests, run these two commands. They need Chromium too, and can take a quarter of an hour.

    stet prove --thorough
    stet test --thorough --scripts

### The sums
- The departure fee never exceeds its cap. An offer that's worked out to have no fee never charges one.
- The money back is the entry price less the fee, plus the gain or less the loss, and is never below nothing. Every cent that's paid, or lost in interest, is either a cost or comes back.
- The charges, the gain or loss and the lost interest are just as NOTES.md defines them, to the cent. No guess changes the fee or the charges.
- With no rise, no share and guesses of 0, the cost is just the fee and the charges as quoted, and the money back is the entry price less the fee.
- Nobody gets back more than the entry price, or more by staying longer, unless the offer shares in a value that's guessed to rise.
- A year's cheapest offers are just those that no other beats under the same guesses. Every change in them from year 1 to 40 is found, including a tie's start and end, and none is made up.

### Offers and contracts
- Only staff change offers, and never their own.
- Only the buyer can accept, and only an offer that has been sent, hasn't expired and is just like the one that their page sends. A buyer who has no contract can accept any such offer, and the contract gets its terms.
- Nobody can change or remove a contract, change the name that it was accepted under, remove its buyer, or change that buyer's offers.
- The page is given a buyer's contract as it was saved, with the name that it was accepted under. Until there is one, it's given only that buyer's offers, as they were saved, and only staff get drafts.
- The offers that are compared are just those that had been sent and hadn't expired when the server answered, or else the contract.

### Names
- Only staff change a buyer's name, and never their own. For Add a buyer, and for inviting someone or deleting their invitation under People, "never their own" is checked on every call.
- Change name saves the name that it's given, for any other buyer. It's refused just if their current name isn't the one that the staff's page sends, or if that page reports a change that staff haven't been told of.
- Change name changes no account, no other person's name, and no offer, contract, saved stay, permission or Family list.
- A buyer's offers, and their relatives' menus, come with the buyer's current name.

### Who may look
- A buyer's offers are given to the buyer, the staff and the relatives who are allowed at that moment, and anyone else who asks for them is refused. A relative's menu has just the buyers who allow them at that moment.
- Only the buyer can let a relative look, and a signed-in buyer can always stop one. Nobody else ends that permission, unless the relative joins the staff or is deleted.
- No relative can look while the buyer is on the app's list of disabled accounts, and nobody is wrongly put on that list or taken off it.
- Someone who joins the staff, by any route, is then nobody's relative. Every change is also checked, as it's made, so that nobody on the staff becomes one.

### Saved stays
- Only the buyer changes their saved stays, and saving one changes no offer or contract.
- Only the buyer, and their allowed relatives who aren't staff, can read them.
- For everyone else, a buyer's saved stays make no difference to the offers, the menu, the Family list or the Buyers list, or to being refused one of those.

### Where the proofs stop
- **They don't show that someone saw a change before they pressed Accept or Save name.** An open page follows other people's changes, so it may have newer terms or a newer name than the person read. So the page sends what it first showed, and moves on only once the server has refused that and said why. That part is only tested.
- They say nothing of what the page draws, of whether it sends what was typed, of how long a reply takes, or of a call that panics.
- They take Stet's store and sign-in on trust. Whoever can read the server's disk can read saved stays. Its log says who saved or removed one, and when, though not its year, guesses or note.
- The rules on who may change what cover every change that this release makes, but not data that another release saved.
- A new query is outside the proof that saved stays make no difference, until it's added to src/privacy.stet.

## What's only tested
A test covers just the cases that it tries. Most of these run the real page against the real server.

- **Figures.** The page's figures, tables and charts are compared with answers that were worked out by hand, under several guesses. So is the example above. Tests also check the order of the offers, that none comes twice, and that the largest offer doesn't overflow under any pair of guesses.
- **Presses after someone else's change.** A press is stopped once after each change, and otherwise goes through. Accept is tried with random revisions amid outages, lost replies, restarts and ended sessions. Change name, Send, Withdraw and Delete are tried across an outage and a new sign-in.
- **Privacy.** The page sends and stores nothing that depends on the years or the guesses that a buyer tries. A test compares all that reaches the server from two visits, for each way of choosing them. The compiler also checks that the files for the sliders, the charts and the tables don't themselves call the server or change the address.
- **Leaks by other calls.** No other call shows a stranger a buyer's offers, or tells a buyer that there's a draft. None tells staff that a stay was saved or removed, or whose relative a new colleague was. No stay's year, guesses or note reaches the log.
- **Offers and saved stays.** Staff's changes to an offer do what they asked. A buyer and their relatives can read saved stays, and the buyer can remove one whatever becomes of their offers. Stays come in order, and a 41st, a repeat or a guess that's out of range is refused.
- **Accounts.** Nobody can join without an invitation, and only someone with an unused invitation can be deleted. A buyer's invitations have a daily limit, and leave the invitee with a link that works. Adding a buyer never replaces another at the same address. Disabling and enabling an account update the list of disabled ones.
- **Names and mail.** After a change of name, the buyer's password, link and session still work, and open pages, the staff's lists and later mail follow it. Each mail goes to the right person, and the mailed terms are those that the buyer was shown.
- **Screens.** Chromium measures that the longest names and the largest figures fit on a phone that's 360 pixels wide, and that the top bar and the menu fit from there up to 1,400. No label covers a line's letter, and a line below zero stays in its chart. The Accept dialog opens at the offer's name and price, works by keyboard, and shows the message that stops a press.
- **High contrast.** The text of the main screens can be read with forced colors, light and dark. That test uses Chromium's emulation, and not Windows' own themes.
- **Data from earlier releases.** An old contract or stay reads with its rise, share and guesses at 0, and an old contract keeps its name. Each start lists the accounts that an earlier release disabled, and ends the permissions of relatives whom it put on the staff.
- **Failures.** Tests also try stale screens, people who act at the same moment, lost replies, crashes and restarts.

## Finding your way
- share/ has the sums and the wording, which the page and the server both use.
- src/ is the server. Start with state.stet and rules.stet for the data, and access.stet for who may do what.
- site/ is the page. Its main screen is site/src/comparison_screen.stet.
- The .tests files in src/ and share/ have the tests, and test/ has two scripts that run the built server.

AGENTS.md says what to keep to when you change the code.

The page uses Stet's look, data_table, tabs, dialog, menus, toasts, avatar and icons. The charts are drawn by hand, since there's no part for them. It leaves out range_slider, which has two thumbs where a year or a guess needs one, and tooltips, since the figures should be readable without hovering. site/src/deciding.stet takes the place of `calls.deciding_on`, which overlooks a change that comes with a sign-in or with the answer to a save.

## Putting it online
Stet's pages are experimental, and `stet doc KNOWN.pages` lists their known bugs.

For a hosting service, run `stet release --verify --target x86_64-linux-gnu` and then `stet deploy docker`, which adds a Dockerfile and out/backup. Ship everything in out/, and give it these settings. `stet doc DEPLOY BACKUPS` has the rest.
- HOST=0.0.0.0 serves other machines, and PORT is 8080 by default. HOSTS lists the names that people call it by, separated by commas, such as notes.example.com or a router's nas.lan or nas.fritz.box. The server refuses any other, apart from an address or a local name such as localhost.
- STET_BEHIND_PROXY=https says that a proxy in front of it handles TLS. With no proxy, as on a local network, set it to `none`. Passwords and cookies then travel unencrypted.
- DATA is the folder that it saves in, which has to be on a disk that lasts. After the first start, set DATA_THERE=1, so that it won't start empty if that disk is missing. Back it up with `out/backup --from FOLDER --to NEW_FOLDER`, and never with cp.
- ADMIN_EMAIL and ADMIN_PASSWORD add an admin. Use an address that's yours, since its mail can reset the password. If no admin can sign in, a new address adds another.
- SMTP is the mail relay's HOST:PORT, and SMTP_LOGIN is user:password@HOST if it needs a login. MAIL_FROM is the sender's address, and SITE_URL is where a mail's links lead.
