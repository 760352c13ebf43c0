# A Winter on Loan

An ice swimming club's renewal book. Each season, members renew, rest for a winter or leave. The app works out how many permanent and one-winter places that frees, and gives the secretary a call sheet of whom to ring. A resting member lends their peg in the hut to someone who is waiting, and neither loses their standing. The secretary can mail each member a letter, with a link by which they answer without an account, and can move a member to another peg. NOTES.md has the rules.

    ADMIN_EMAIL=you@example.com ADMIN_PASSWORD=… stet run --watch    # then open http://127.0.0.1:8081
    stet prove && stet test

Sign in with that address, start the book, and copy in the members and the waiting list. Anyone can create an account, with a code that's mailed to them (`stet run` prints the mail), and gets the card that has their address. Those who never sign in answer by their letter's link, or through the secretary. Admins appoint secretaries under Accounts, and can demote or disable each other. The tests and `--watch` need Node 22.15 or later, and the tests of layout need Chromium.

Start reading at src/turns.stet, which says whose turn it is. src/state.stet has the data, src/rules.stet, src/own_business.stet, src/link_rules.stet and src/move_rules.stet how it may change, and src/access.stet who may see it. src/post.stet sends the letters and receipts. The page is in site/.

## Limits
- A recorded yes, a removal from the waiting list or a day of applying can't be undone.
- Only the secretary can spot a second card for one person. A second email address gets a card of its own, which counts as a first-timer.
- Whoever has a member's link can answer for them, as after a forwarded letter. The receipt is how they'd notice.
- "Sent" means that the mail relay took the letter. The book doesn't hear of one that bounces later.

## What's proved
The proofs trust Stet's store, and say nothing of a call that panics. They're about the server, and these are only tested:
- That the screens are right and up to date, and that a button sends what it says.
- That what's saved is what was asked for, such as a no and not a missed call, or the day that the secretary typed. The rules say who may make a change, but can't tell what they meant.
- Signing in, and who is given which role. "The secretary" here includes admins, and a "swimmer" is anyone else with an account.
- Working out what day it is in Finland.

### Every change that the server can save
These are in src/rules.stet, src/own_business.stet, src/link_rules.stet and src/move_rules.stet. They cover code that's added later, but not rows that were saved before a rule was.

Moves:
- Only the secretary moves a member.
- In a move, this season's pegs trade numbers. Each takes along its member, their answer and its moment, its borrower, and whether it has been lent. Nothing else in the book changes, so no link dies and no letter or receipt is written.
- After a move, every member who had one peg still has exactly one, and the same answer. Whoever is moved ends up on the peg that the secretary confirmed. This is proved only of "Move to another peg", in src/moves.stet.

When a move is refused, and what the secretary is told, are only tested. The rules below don't count a move as gaining or losing a peg or a loan. The record of a borrowed winter keeps the peg's old number, which no screen shows.

Pegs and loans:
- Only a resting member's peg is lent, and only while it has no borrower.
- Once a peg has been lent, its member can't take it back that season. It's only marked as lent when someone borrows it.
- A member only loses their peg after their answer is "leave", and otherwise has the same one next season.
- A peg isn't given away or taken down while a borrower is on it, and its member's answer never ends the loan.
- A place only goes to someone who has an offer of that kind. The exception is a new card on an empty peg, in the book's first season.
- A borrowed winter is recorded exactly when a peg is lent, for that borrower and that peg. Nobody borrows twice in a season.

The first two rest on checks in src/peg.stet that run on every call.

Held offers:
- When a leaver changes their answer, everyone who was due a permanent place and had been rung about it is still due one. The secretary's other changes, including opening a season, can still take such an offer away.
- Nobody on the list takes a permanent place while someone ahead, who is due one, hasn't been rung about it.
- Nobody joins the list with a hold from before they withdrew.

The first is checked on every call: the server tries the new answer out, and refuses it if a held offer would go. That it refuses no more than it must is only tested.

The waiting list:
- Nobody's entry is ever edited, and lending a peg leaves the list exactly as it was. So does "Hand the winter back".
- Nobody comes off the list when a season opens, a no is recorded, another person's answer is saved, or someone else joins or leaves. That nothing else takes them off, apart from withdrawing or taking a permanent place, is only tested.
- A new entry is never dated before today, or before anyone on the list, unless the secretary gives a day that has passed. No entry is dated after both today and the last on the list.
- Ticking or unticking "Borrowed before this book" on a saved card leaves the season, the list, the pegs, the calls and the record of winters as they were. So the tick stays when a season opens, or when someone leaves or comes back.

Seasons:
- Seasons open one after another, and none before the year that it starts in. A new one has no leavers, answers or loans.
- While anyone is borrowing, no season opens before 1 May of the year that it starts in.
- Pegs, calls and loans are only written in the current season. The record of a borrowed winter is never edited or removed, and no card is removed.

Links and receipts:
- Only the secretary writes a letter, and only to a member who hasn't answered. Its link is for that member and that season, which never change.
- A change by link needs a link that works. It alters only that member's answer and adds only their receipt, even if the secretary is signed in. All the rules about pegs and holds apply to it.
- A member's links die when they lose their peg, when their address is changed or removed, or when a season opens. Otherwise only the secretary can end them. A dead link never works again.
- Each changed answer, and each peg's first loan of a season, saves a receipt of just that for its member. No other receipt is saved.
- When a member's peg is given away or taken down, their waiting receipts about it are given the number that it had then. A receipt is edited in no other way.

It's only tested that a saved letter or receipt is then mailed, and that the mail gives the right answer, peg and dates. It's also only tested that "Cancel their links" kills a member's links, that the secretary's other edits don't, and that a link is refused just when the member's own page would be.

Who may act:
- Only the secretary changes the season, adds or takes down a peg, records a call, undoes a no, or ticks or unticks a card.
- Only the secretary can put someone on the list with a phone number that has no digit, or give such a number to someone who is on it.
- Only the secretary changes someone else's card, choice, entry on the list or loan, or answers their offer. The one exception is a member's choice by their own link. A swimmer can only answer their own once they've been rung about that kind of place this season.

A card counts as a swimmer's own if it's tied to their account. That it's the right card is checked, and not proved.

### Whose turn it is
`State.offers` is proved against src/fairness.stet, which reads the saved rows without the code's helpers:
- An offer only goes to someone who is waiting and hasn't turned that kind of place down this season.
- Permanent places go by the day of applying and then by the order of entry, whoever has borrowed.
- Winters are offered to first-timers ahead of anyone who has borrowed, in any season of this book or by the secretary's tick, and otherwise in the same order. Someone who is offered a permanent place isn't offered a winter.
- There are never more offers than free places of that kind, and no place is left over while someone who could have it goes without an offer.

That's about the offers at each moment, and not about who swims in the end. An offer that isn't held can go, so a first-timer can be left with nothing after a past borrower has accepted. That the call sheet and people's own pages show those offers is only tested.

### Saving an answer
Every answer is saved by one function in src/renewals.stet, of which it's proved that:
- An answer that isn't refused leaves the book with the one that was pressed. It's refused if the book had another than the one that was showing.
- Pressing the answer that's showing changes no answer, and saves no receipt.

That each press reaches that function as it was made, and what the screen then says, are only tested.

### Taking down a peg
src/hut.stet proves that "Take down" touches only the peg that was asked for, and only if it has no borrower and is in the hands that the page names. That the page names those that it showed at the press, and what the secretary is told, are only tested.

### Undoing a no
src/undoing.stet and src/offers.stet prove that:
- A no or a passing over can always be undone at once, whoever entered it. Every offer and every call is then as it was, and holds and the right to answer go by those.
- An undo changes no peg, no member's answer, nobody's place on the list, and no call but the one that's undone.

What an undo brings back after other changes is only tested. That includes not bringing back a hold for someone who has withdrawn since.

### What a swimmer can see
src/privacy.stet proves that a swimmer who reads the book learns nothing of:
- Another person's phone number or address, or any of the secretary's notes, even on their own card.
- The name on anyone else's card, unless both of them are on a peg this season.

That covers the four queries that a swimmer's screens read the book by, which that file lists by hand. It doesn't cover the reply to a change, the names and addresses of accounts, or how long a reply takes.

### What a link or a mail shows
src/privacy.stet and src/links.stet prove that:
- A link's page is only given for a link that works, and is the same whoever is signed in. No phone number, address or note makes any difference to it.
- Nobody else's name makes any difference to that page, a letter or a receipt.
- A letter or a receipt is addressed to the address on its member's card, and takes nothing else from anyone's phone number, address or note.

That's about the mail as src/mails.stet writes it. That it's written afresh for each try, and handed to the relay as written, is only tested. So is what a refusal by link says.

The compiler checks who may read a contact (src/main.stet). Mailing gets only the address. The rules get only whether a number has a digit, whether an address has changed, and which card has a given address.

## What's checked or only tested
The server checks on every change that nobody has two pegs, that borrowers are on the waiting list and members aren't, and that a day's applicants are numbered in the order of entry. It also checks that a card is only given to the account with its address, and that a new account gets the card that was waiting for it. Those aren't proved. That a card follows when the secretary writes or corrects its address is only tested.

Everything else is only tested:
- A server that refused everything would keep the rules above. So src/model.tests plays random steps over many winters, as the secretary and with a clock that sometimes goes back, and the server has to accept and show just what a plain book does. That includes which peg each person gets, where a move leaves everyone, which leavers are held, the days on which a season can open, and the call sheet's order and last calls. It also checks that someone who has been rung only loses a permanent offer by their own act or the secretary's, and plays random steps between pressing "Take down" and confirming it.
- src/post_model.tests plays letters, links, moves and changes of address beside that book. After each step, just the right mail has to have gone, just the right links have to work, and "Members to chase" has to agree. That includes who is skipped for having a letter from today. It also plays moves and lost pegs through an outage, and checks the peg's number in each receipt.
- Scenes cover a relay that's down or slow, crashes while mail is waiting, the three days, the order of receipts, what a letter says after the reply date, and a Renew by link racing a borrower's yes.
- src/access.tests checks that the secretary's calls refuse everyone else. It also changes a name, a note, a phone number or an address, and has outsiders try every read and write to see if they can tell. That includes the refusals about a hold.
- src/presses.tests presses each answer on a link's page, a member's own and their card, against each answer that the book may have by then. src/menu.tests presses every link in the menus from every screen, on a phone too.
- Scenes cover a member and a borrower acting at once, a leaver's renewal racing the first call about their peg, two moves and a yes racing for one peg, old screens, lost replies, crashes, a clock that's set back, and all of the page. src/phone_layout.tests lays the main screens out on a small phone.

## Stet's parts
The page uses the starter's look, data_table, dialog, toasts, tabs, menus, avatar and icons. It leaves out sortable, since nobody may reorder the waiting list, and combobox, since people are found by the tables' search, and a peg is picked by typing the number on the wall. Every button has words and there are few commands, so it has no tooltips or shortcuts.

## Putting it online
Stet's pages are experimental, and `stet doc KNOWN.pages` lists their known bugs.

For a hosting service, run `stet release --verify --target x86_64-linux-gnu` and then `stet deploy docker`, which adds a Dockerfile and out/backup. Ship everything in out/, and give it these settings. `stet doc DEPLOY BACKUPS` has the rest.
- HOST=0.0.0.0 serves other machines, and PORT is 8080 by default. HOSTS lists the names that people call it by, separated by commas, such as notes.example.com or a router's nas.lan or nas.fritz.box. The server refuses any other, apart from an address or a local name such as localhost.
- STET_BEHIND_PROXY=https says that a proxy in front of it handles TLS. With no proxy, as on a local network, set it to `none`. Passwords and cookies then travel unencrypted.
- DATA is the folder that it saves in, which has to be on a disk that lasts. After the first start, set DATA_THERE=1, so that it won't start empty if that disk is missing. Back it up with `out/backup --from FOLDER --to NEW_FOLDER`, and never with cp.
- ADMIN_EMAIL and ADMIN_PASSWORD add an admin. Use an address that's yours, since its mail can reset the password. If no admin can sign in, a new address adds another.
- SMTP is the mail relay's HOST:PORT, and SMTP_LOGIN is user:password@HOST if it needs a login. MAIL_FROM is the sender's address, and SITE_URL is where a mail's links lead. Without them the letters can't be sent, and receipts fail after three days. The book keeps only a hash of each link, but a letter that's waiting has the link itself, so that can be in DATA and its backups.
