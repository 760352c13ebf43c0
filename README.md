# A Winter on Loan

An ice swimming club's renewal book. Each season, members renew, rest for a winter or leave. The app works out how many permanent and one-winter places that frees, and gives the secretary a call sheet of whom to ring. A resting member lends their peg in the hut to someone who is waiting, and neither loses their standing. NOTES.md has the rules.

    ADMIN_EMAIL=you@example.com ADMIN_PASSWORD=… stet run --watch    # then open http://127.0.0.1:8081
    stet prove && stet test

Sign in with that address, start the book, and copy in the members and the waiting list. Anyone can create an account, with a code that's mailed to them (`stet run` prints the mail), and gets the card that has their address. The secretary answers for those who never sign in. Admins appoint secretaries under Accounts, and can demote or disable each other. The tests and `--watch` need Node 22.15 or later.

Start reading at src/turns.stet, which says whose turn it is. src/state.stet has the data, src/rules.stet how it may change, and src/access.stet who may see it. The page is in site/.

## What's proved
For every change that the server can save:
- Only a resting member's peg is lent, and only while it has no borrower.
- Once a peg has been lent, its member can't take it back that season.
- Within a season, a member only loses their peg after their answer is "leave".
- A change that lends a peg leaves the waiting list exactly as it was, and nobody's entry on the list is ever edited.
- Past seasons' pegs and the record of borrowed winters are never edited or removed.

The first two rest on checks in src/peg.stet that run on every call.

For `share_out`, which turns a line of people and the numbers of free places into offers:
- Permanent places go to the first in line who want one, whoever has borrowed.
- Winters go to first-timers before past borrowers, and otherwise in the line's order. None is left over while someone with no offer wants one.
- There are never more offers than places.

Building that line from the book and counting the free places are only tested.

## What's checked or only tested
The server checks on every change that a place only goes to someone whose turn it is, that nobody has two pegs, that a new season keeps the peg of every member who isn't leaving, and that only the secretary acts for someone else. Those aren't proved.

Everything else is only tested, including who sees what, a member and a borrower acting at once, old screens, lost replies, crashes, and all of the page.

## Stet's parts
The page uses the starter's look, data_table, dialog, toasts, tabs, menus, avatar and icons. It leaves out sortable, since nobody may reorder the waiting list, and combobox, since people are found by the tables' search. Every button has words and there are few commands, so it has no tooltips or shortcuts.

## Putting it online
Stet's pages are experimental, and `stet doc KNOWN.pages` lists their known bugs.

For a hosting service, run `stet release --verify --target x86_64-linux-gnu` and then `stet deploy docker`, which adds a Dockerfile and out/backup. Ship everything in out/, and give it these settings. `stet doc DEPLOY BACKUPS` has the rest.
- HOST=0.0.0.0 serves other machines, and PORT is 8080 by default. HOSTS lists the names that people call it by, separated by commas, such as notes.example.com or a router's nas.lan or nas.fritz.box. The server refuses any other, apart from an address or a local name such as localhost.
- STET_BEHIND_PROXY=https says that a proxy in front of it handles TLS. With no proxy, as on a local network, set it to `none`. Passwords and cookies then travel unencrypted.
- DATA is the folder that it saves in, which has to be on a disk that lasts. After the first start, set DATA_THERE=1, so that it won't start empty if that disk is missing. Back it up with `out/backup --from FOLDER --to NEW_FOLDER`, and never with cp.
- ADMIN_EMAIL and ADMIN_PASSWORD add an admin. Use an address that's yours, since its mail can reset the password. If no admin can sign in, a new address adds another.
- SMTP is the mail relay's HOST:PORT, and SMTP_LOGIN is user:password@HOST if it needs a login. MAIL_FROM is the sender's address, and SITE_URL is where a mail's links lead.
