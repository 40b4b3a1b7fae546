# If I Leave in Year Six

A retirement village's portal for buyers. Sales staff send a buyer offers, each with an entry price, a monthly charge and a departure fee that grows to a cap. An offer may also raise its charge each year, and share the change in the home's value. The buyer picks a year of leaving, can guess at that change and at the interest that their money could have earned, and sees what each offer would return and cost, with charts that mark where the cheapest changes. They can save years with their guesses to come back to, let a relative look, and accept one offer. Staff can change a buyer's name. NOTES.md has the rules.

    ADMIN_EMAIL=you@example.com ADMIN_PASSWORD=… stet run --watch

Open http://127.0.0.1:8081, sign in, and add a buyer. `stet run` prints the mail that it would send, which has their link to choose a password. Add sales staff under People. Admins can demote or disable each other.

To check it, run `stet prove --thorough` and `stet test --thorough --scripts`. That needs Node 22.15 or later, and Chromium.

## Known limits
- **A permission from an early release may have outlived a spell on the staff.** Joining the staff ends a relative's permissions. But anyone who joined the staff and left it again before the release that brought in that rule keeps theirs, since no history of roles was saved. An admin can end them by making that person staff and then a member again.
- **A chart's labels hide each other when the cheapest offer changes several years running,** as it may four times in four years on a phone. The boxes above the charts still give every change.
- **With forced colors, as in Windows' contrast themes, the charts' upright line for the chosen year disappears.** The dots on each offer's line still mark that year.

## What's proved
**The sums**
- The departure fee never exceeds its cap. An offer that's worked out to have no fee never charges one.
- The money back is the entry price less the fee, plus the gain or less the loss, and is never below nothing. Every cent that's paid, or lost in interest, is either a cost or comes back.
- The rising charges, the gain or loss and the lost interest are just as NOTES.md defines them, to the cent. No guess changes the fee or the charges.
- With no rise, no share and guesses of 0, the cost is just the fee and the charges as quoted, and the money back is the entry price less the fee.
- Nobody gets back more than the entry price, or more by staying longer, unless the offer shares in a value that's guessed to rise.
- A year's cheapest offers are just those that no other beats under the same guesses.
- Every change in the cheapest from year 1 to 40 is found, including a tie's start and end, and none is made up.

**Offers and contracts**
- Nobody can change or remove a contract, change the name that it was accepted under, remove its buyer, or change that buyer's offers.
- Only the buyer can accept, and only an offer that has been sent and hasn't expired. A buyer who has no contract can accept any such offer.
- An acceptance is refused unless the offer is just like the one that the buyer's page sends, and the contract gets those terms.
- Only staff change offers, and never their own. Saving a stay changes no offer or contract.
- The page is given the buyer's contract as it was saved, with the name that it was accepted under. Until there is one, it's given only that buyer's offers, as they were saved, and only staff get drafts.
- The offers that are compared are just those that had been sent and hadn't expired when the server answered, or else the contract. Their order, and that none comes twice, are only tested.

**Names**
- Only staff change a buyer's name, and never their own. For Add a buyer and People's invitations, "never their own" is checked on every call.
- Change name saves the name that it's given, for any other buyer. It's refused unless their current name is the one that the staff's page sends.
- Change name changes no account, no other person's name, and no offer, contract, saved stay, permission or Family list. That the buyer's password, link and session then still work is only tested.
- A buyer's offers, and their relatives' menus, come with the buyer's current name.

**Who may look**
- A buyer's offers are given to the buyer, the staff and the relatives who are allowed at that moment, and anyone else who asks for them is refused. That they don't leak by another route is only tested.
- Only the buyer can let a relative look, and a signed-in buyer can always stop one. A relative's menu has just the buyers who allow them at that moment.
- No relative can look while the buyer is on the app's list of disabled accounts. Nobody is wrongly put on that list or taken off it, but that disabling and enabling always update it is only tested.
- Someone who joins the staff, by any route, is then nobody's relative. That nobody on the staff becomes one is checked on every change.
- Only the buyer ends a relative's permission, unless the relative joins the staff or is deleted. That only someone with an unused invitation can be deleted is only tested.
- Only the buyer changes their saved stays. Only they, and their allowed relatives who aren't staff, can read them.
- For everyone else, what a buyer has in their saved stays makes no difference to the offers, the menu, the Family list or the Buyers list, or to being refused one. That saving or removing a stay leaves no other trace that staff can see is only tested. So are the People list and the replies to changes.

**Where the proofs stop**
- **They don't show that someone saw a change before they pressed Accept or Save name.** An open page follows other people's changes, so it may have newer terms or a newer name than the person read. So the page sends what it first showed, and moves on only once the server has refused that and said why. That it does so is only tested.
- They say nothing of what the page draws, of whether it sends what was typed, of how long a reply takes, or of a call that panics.
- They take Stet's store and sign-in on trust. Whoever can read the server's disk can read saved stays, and its log says who saved or removed one, though not its year or guesses.
- That the sums never overflow is only tested, with the largest offer under every pair of guesses.
- The rules on who may change what cover every change that this release makes, but not data that another release saved.
- A new query is outside the proof that saved stays make no difference, until it's added to src/privacy.stet.

## What's only tested
- Everything that the page draws. Its figures, tables and charts are compared with answers that were worked out by hand. That includes giving each figure the right guesses. Chromium measures that no label covers a line's letter, that a line below zero stays in its chart, and that the longest names and the largest figures fit on a phone that's 360 pixels wide.
- That a press is stopped once after each change, and otherwise goes through. For Accept, src/confirming.tests draws revisions amid outages, lost replies, restarts and ended sessions. Change name, Send, Withdraw and Delete are tried across an outage and a new sign-in.
- That the Accept dialog opens at the offer's name and price, works by keyboard, and shows the message that stops a press, in short windows.
- That the top bar and the menu fit, for drawn names, roles and widths from 360 to 1,400 pixels, with up to nine buyers sharing.
- That the text of the main screens can be read with forced colors, light and dark. test/high_contrast.mjs uses Chromium's emulation, and not Windows' own themes.
- That the page sends and stores nothing that depends on the years or the guesses that a buyer tries. src/tried_years.tests compares all that reaches the server from two visits, for each way of choosing a year or a guess, through to accepting. The compiler also checks that the files for the sliders, the charts and the tables don't themselves call the server or change the address.
- That no reply to any call tells staff that a stay was saved or removed, even if they used to be a relative, or whose relative a new colleague was, or tells a buyer that there's a draft.
- That a buyer and their relatives can read saved stays, that the buyer can remove one whatever becomes of their offers, and that staff's changes to an offer do what they asked.
- The order of saved stays, their limit of 40, and that a stay that's already saved or a guess that's out of range is refused.
- That contracts and stays from before there were rises, shares and guesses read with those at 0.
- Invitations, their daily limit, and that a buyer's invitee is left with a link that works.
- That adding a buyer never replaces another at the same address.
- That open pages, the staff's lists and later mail follow a change of name, and who is mailed about it. That a contract from an earlier release keeps its name.
- That each start lists the accounts that an earlier release disabled, and ends the permissions of relatives whom it put on the staff.
- Disabled accounts, the mail that's sent, that the mailed terms are those that were shown, and that no stay's year, guesses or note reaches the log.
- Stale screens, races, lost replies, crashes and restarts.

## Finding your way
- share/ has the sums, which the page and the server both use.
- src/ is the server. Start with state.stet and rules.stet for the data, and access.stet for who may do what.
- site/ is the page. Its main screen is site/src/comparison_screen.stet.

The page uses Stet's look, data_table, tabs, dialog, menus, toasts, avatar and icons. The charts are drawn by hand, since there's no part for them. It leaves out range_slider, which has two thumbs where a year or a guess needs one, and tooltips, since the figures should be readable without hovering. site/src/deciding.stet takes the place of `calls.deciding_on`, which overlooks a change that comes with a sign-in or with the answer to a save.

## Putting it online
Stet's pages are experimental, and `stet doc KNOWN.pages` lists their known bugs.

For a hosting service, run `stet release --verify --target x86_64-linux-gnu` and then `stet deploy docker`, which adds a Dockerfile and out/backup. Ship everything in out/, and give it these settings. `stet doc DEPLOY BACKUPS` has the rest.
- HOST=0.0.0.0 serves other machines, and PORT is 8080 by default. HOSTS lists the names that people call it by, separated by commas, such as notes.example.com or a router's nas.lan or nas.fritz.box. The server refuses any other, apart from an address or a local name such as localhost.
- STET_BEHIND_PROXY=https says that a proxy in front of it handles TLS. With no proxy, as on a local network, set it to `none`. Passwords and cookies then travel unencrypted.
- DATA is the folder that it saves in, which has to be on a disk that lasts. After the first start, set DATA_THERE=1, so that it won't start empty if that disk is missing. Back it up with `out/backup --from FOLDER --to NEW_FOLDER`, and never with cp.
- ADMIN_EMAIL and ADMIN_PASSWORD add an admin. Use an address that's yours, since its mail can reset the password. If no admin can sign in, a new address adds another.
- SMTP is the mail relay's HOST:PORT, and SMTP_LOGIN is user:password@HOST if it needs a login. MAIL_FROM is the sender's address, and SITE_URL is where a mail's links lead.
