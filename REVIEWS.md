# Reviews

## 9 January 2027, at a5e9c64
I found three small bugs. Each needs an old screen or a mail outage. I found no leak, no panic, no offer out of turn and nothing lost in a crash.

### What I tried
I ran the built server with a stand-in mail relay, opened its page in Chromium, and used scenes for the clock.
- A visitor and a stranger with an account, calling for another's card, moves, letters and the secretary's lists.
- A Renew, a borrower's yes and a move at once, 60 times. Then 1,000 moves from 12 callers, and a kill.
- 500 pegs and 5,000 applicants, with a kill after sending the letters. Each member got one, and calls took about 20 ms or less.
- A relay that refuses or puts off some addresses among good ones, and a restart with the clock set back.
- Odd addresses, names, peg numbers and years, double clicks, and changes made while a form or a dialog was open.

### Bugs
Each starts from a book for 2026–27 in which Maija, Olli, Riitta and Seppo have pegs 1 to 4.

**1. A link's page ignores Renew and says "renewed", while the book has the member leaving.**
- Input: Maija opens her link, presses Renew and keeps the page in view. The secretary records Leave for her by mistake. A minute later, Maija presses Renew again.
- Right answer: she's renewed, or told that her answer has changed, as she is if she presses another answer on a page that's out of date.
- What it did: it saved nothing, gave no warning, and still said "Peg 1 is renewed for 2026–27." The book kept Leave, and once the next in line had been rung, her Renew was refused. The page does catch up if she leaves the tab and comes back.

**2. Taking down an empty peg can end a leaver's membership, if they've just been moved there.**
- Input: peg 5 is empty, and Olli has answered Leave. The secretary presses "Take down" on peg 5. From another screen, Olli is moved to peg 5. The secretary then confirms.
- Right answer: nothing is taken down, and the secretary is told that the peg has changed hands, as for a move. They chose an empty peg, and Olli may still change his mind.
- What it did: it took Olli's peg down with no warning, and left the empty peg 2 up. He's under Former, his link is dead, and his Renew is refused with "This card doesn't have a peg any more."

**3. A waiting receipt goes back to the old number if its member is moved and then loses the peg.**
- Input: the relay is down. Maija answers Leave, and is moved to peg 3. Aino accepts that peg, and the relay comes back.
- Right answer: the receipt says peg 3. NOTES.md has the new number show "even in a letter or a receipt that's still waiting to go".
- What it did: it said "your answer for peg 1 in 2026–27 was saved as: Leave the club". Peg 1 is Riitta's.

### For the owner to decide
I saw each of these. They may be as you want them, but each could hurt someone.
- **A first-timer can end up with nothing while a past borrower swims.** Aino, No. 1, is rung about Olli's winter and is thinking. Maija leaves, so Aino is due a permanent place instead, and the winter goes to Eero, who has borrowed before. He accepts. Maija renews before Aino is rung again, and Aino has no offer.
- **Opening a season ends a hold, with no warning.** Aino said no to a permanent place, and Eero is thinking it over. In the new season the place is Aino's to take, and Eero has no offer. NOTES.md lists the ways to lose a held offer, such as an undone no, but not this one.
- **A mistaken Leave sticks after one call.** Once the next in line has been rung, even the secretary's Renew is refused, until that person says no or is passed over. That also goes for a Leave by a forwarded link, so its receipt may come too late.
- **A stranger can read the secretary's message,** since anyone can make an account. The form suggests writing about "the keys" in it, so a door code could end up there.
- **An invitation that has expired locks its member out.** They can neither create an account nor reset a password, and are told to ask for another. Their card says "This card has an account" and offers no invitation, so the secretary has to know to use Accounts.
- **Someone who applies online before being copied in can't then be copied in** with that address, as a member or with their real day of applying. The secretary is only told "Another card already has that address", and has to clear the first card by hand.
- **A second address makes a first-timer of a past borrower,** as README.md warns. Aino handed a winter back, applied again under the same name, and was due that winter again.

## 9 January 2027, a second look, at 2aeded6
I found one bug, which anyone who signs in can meet. The code hasn't changed since the review above, and I didn't try its three bugs again.

### What I tried
I looked mostly at the page, with the built server and a stand-in mail relay, and real clicks, taps and keys in Chromium.
- The main menu, the tables' search and sorting, wrong addresses, and the longest names on a phone.
- Double clicks and double taps on "Members to chase", a peg taken back while a yes was being confirmed, and a kill while a card was being added.
- A link's page while its member was disabled or signed out in another tab, and two links in one tab.
- Back after signing out, a demoted secretary's open page, a borrower's hut after handing back, and an invitation to a mistyped address.
- Letters with lone dots, control characters and 1,000 emoji in the message, and eight sets of unusual, wrong or missing mail settings.
- A book saved by the build at b676297, killed, and opened by this one. It kept its members, loan, call and sessions, and the old build then refused to start on it.
- Several hundred random steps as the secretary and three swimmers, on a copy without the link in bug 1. Nothing else panicked.

### Bugs
**1. "My winter", the first link in the main menu, doesn't work.**
- Input: Maija signs in, presses "Hut", and then presses "My winter". It's the same on a phone, from "Change password", and for the secretary.
- Right answer: her own page opens. That's where a member renews, rests or leaves, and where someone who is waiting answers an offer. A swimmer's menu has only these two links.
- What it did: it stayed on the hut and showed no message. The page panicked with "this link has data that doesn't fit in its address, such as an empty part of its path". Pressing "A Winter on Loan" at the top does lead to her page.
- To see it, give `stet eval src/main.stet` the line `tab = joined("ann").open_tab("/hut"); tab.click("My winter")`.

### For the owner to decide
I saw each of these. They may be as you want them, but each could hurt someone.
- **Undoing a no doesn't bring back the hold.** Tuula is leaving, and the first in line is thinking it over, so her Renew is refused. The secretary presses "No" by mistake, and then "Undo". The call is forgotten, Tuula's Renew now goes through, and the person who was rung has no offer.
- **A slip in the year of applying goes straight to the top of the list.** An applicant who was entered with 1026 for 2026 became No. 1 with no question asked, and took the permanent offer that was held for Aino. The day can't be changed afterward. A two-digit year is refused.
- **The letters can go without the message that's on the screen.** The secretary types "The fee is 50", and sends the letters without pressing "Save the notice". The panel does say "the saved notice", but the dialog gives no warning, and all nine went without it. Once it's saved, "0 letters will go" for the rest of that day.
- **A Renew on the wrong row of "Members to chase" can't be put back to no answer.** It takes one press, and the member's card only offers Renew, Rest and Leave. They're no longer chased and get no letter, so only a receipt tells them, and only if they have an address.
- **"Done" throws away a card that has been typed but not added.** The secretary adds one applicant, types the last one's name and presses "Done". That person isn't on the list, and the screen may still say "The card has been added." about the one before.
- **An invitation doesn't say who it's from.** Its subject is "You're invited", and it has only a link to choose a password, with no word of the club or the book. A member who ignores it can't create an account for themselves, but is told to find that mail or ask for another.
