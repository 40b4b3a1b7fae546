# If I Leave in Year Six

A retirement village's portal for buyers. Sales staff send a buyer offers, each with an entry price, a monthly charge and a departure fee that grows to a cap. The buyer picks a year of leaving, and sees what each offer would return and cost, with charts that mark where the cheapest changes. They can save years to come back to, let a relative look, and accept one offer. NOTES.md has the rules.

    ADMIN_EMAIL=you@example.com ADMIN_PASSWORD=… stet run --watch

Open http://127.0.0.1:8081, sign in, and add a buyer. `stet run` prints the mail that it would send, which has their link to choose a password. Add sales staff under People. Admins can demote or disable each other.

To check it, run `stet prove --thorough` and `stet test --thorough --scripts`. That needs Node 22.15 or later, and Chromium.

## What's proved
- The departure fee never exceeds its cap. The money back is between nothing and the entry price, and every cent that's paid is either a cost or comes back.
- The offers that are picked as a year's cheapest are just those that no other beats. Choosing the offers to compare, and finding the years of change, are only tested.
- No call to the server changes or removes a contract, or changes a buyer's offers once they have one.
- Only the buyer can accept, and only an offer that has been sent and hasn't expired. The contract has the terms that their page sent back. That the page sends what it showed is only tested.
- Only staff change offers, and never their own. Only the buyer can let a relative look, or change the saved stays.
- The query for a buyer's offers answers only the buyer, the staff and the relatives who are allowed at that moment. That no other call gives them away is only tested.
- Only one function can open saved stays, and it refuses everyone but the buyer and their allowed relatives who aren't staff.

The proofs take Stet's store and sign-in on trust. Whoever can read the server's disk can read saved stays.

## What's only tested
- Everything on the page, whose figures, tables and charts are compared with answers that were worked out by hand.
- That trying a year needs no server, and that no reply tells staff that a stay was saved.
- That drafts stay hidden, and the mail that's sent.
- Stale screens, races, lost replies, crashes and restarts.

## Finding your way
- share/ has the sums, which the page and the server both use.
- src/ is the server. Start with state.stet and rules.stet for the data, and access.stet for who may do what.
- site/ is the page. Its main screen is site/src/comparison_screen.stet.

The page uses Stet's look, data_table, tabs, dialog, menus, toasts, avatar and icons. The charts are drawn by hand, since there's no part for them. It leaves out range_slider, which has two thumbs where a year needs one, and tooltips, since the figures should be readable without hovering.

## Putting it online
Stet's pages are experimental, and `stet doc KNOWN.pages` lists their known bugs.

For a hosting service, run `stet release --verify --target x86_64-linux-gnu` and then `stet deploy docker`, which adds a Dockerfile and out/backup. Ship everything in out/, and give it these settings. `stet doc DEPLOY BACKUPS` has the rest.
- HOST=0.0.0.0 serves other machines, and PORT is 8080 by default. HOSTS lists the names that people call it by, separated by commas, such as notes.example.com or a router's nas.lan or nas.fritz.box. The server refuses any other, apart from an address or a local name such as localhost.
- STET_BEHIND_PROXY=https says that a proxy in front of it handles TLS. With no proxy, as on a local network, set it to `none`. Passwords and cookies then travel unencrypted.
- DATA is the folder that it saves in, which has to be on a disk that lasts. After the first start, set DATA_THERE=1, so that it won't start empty if that disk is missing. Back it up with `out/backup --from FOLDER --to NEW_FOLDER`, and never with cp.
- ADMIN_EMAIL and ADMIN_PASSWORD add an admin. Use an address that's yours, since its mail can reset the password. If no admin can sign in, a new address adds another.
- SMTP is the mail relay's HOST:PORT, and SMTP_LOGIN is user:password@HOST if it needs a login. MAIL_FROM is the sender's address, and SITE_URL is where a mail's links lead.
