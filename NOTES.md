# Notes

## Open questions
None.

## Rules that always hold
A place is a numbered peg in the hut. Everyone in the book has a card, whether or not they have an account.

1. A peg has one swimmer at most, and nobody has two pegs in a season.
2. A member's peg is only lent while they're resting.
3. Once a borrower has accepted, the member can't take their peg back that season. If both act together, only one of them gets it.
4. A member only loses their peg by choosing to leave. Resting never costs it, and a move isn't losing it.
5. Borrowing a winter never changes anyone's position on the waiting list.
6. The people on the waiting list never change places with each other. Someone only comes off it by withdrawing or by taking a permanent place, and only the secretary can put someone anywhere but at its end, by giving a day that has passed.
7. Permanent places are offered in the order of the waiting list, even to someone who is borrowing.
8. Nobody who has borrowed, in this book or by the secretary's tick, is offered a winter while a first-timer who wants one goes without.
9. There are never more offers than places, and a place only goes to someone whose turn it is. The one exception is copying in the club's existing members onto empty pegs, in the book's first season. A move gives nobody a place.
10. Only the member, on their own page or by their link, or the secretary can make a member's choice, and only the person or the secretary can take someone off the list or end their loan.
11. Past seasons and the record of who has borrowed are never rewritten. That record has every winter that was lent, and no other.
12. A peg isn't given away or taken down while a borrower is on it.
13. Only the secretary changes the season, and it only moves forward by one.
14. A borrower is always on the waiting list, and a member never is.
15. A leaver's change of mind never takes a permanent place from someone who has been rung about it, and nobody accepts one past a person who is due one and hasn't been rung.
16. Opening a season never ends a loan before 1 May.
17. Someone who withdraws and comes back has to be rung again about a permanent place, but not about a winter, which the season's earlier call still covers.
18. A link serves one member, in the season that it was sent in, and can change nothing but their answer. Once dead, it never works again.
19. An answer by link obeys every rule that an answer on the member's own page does.
20. A member's mail goes only to the address then on their card. No mail or link shows anyone else's name or details, beyond what the secretary's message says.
21. No answer waits on mail, or fails because of it.
22. The checks on saving learn only single facts about a phone number or an address, and nothing of a note. Mailing reads only the address.
23. Only the secretary moves a member.
24. After a move, every member still has exactly one peg, and the answer that they had before.
25. A no that's undone at once leaves every offer and hold as it was.
26. Pressing an answer saves it, finds it already saved, or says why not.
27. A peg is only taken down while it's in the hands that the secretary saw.
28. A borrower goes along with a member who is moved. That isn't giving their peg away, and the record of the winter isn't touched.

### Who may see and do what
| Who | Sees | Does |
|-|-|-|
| A visitor | The sign-in form | Creates an account |
| Whoever has a member's link, signed in or not | That member's name, peg and answer, the winter, the reply date and the secretary's message | Renews, rests or leaves for that member |
| Anyone with an account | The season, the secretary's message, how each peg is used, and how many are waiting | Joins the end of the waiting list |
| Someone waiting | Also their own position and details, but nobody's name | Answers an offer once the secretary has rung, changes their phone number, leaves the list |
| A borrower | Also who is on each peg this season | Also hands the winter back |
| A member | Their own peg and details, and who is on each peg this season | Renews, rests or leaves, changes their phone number |
| The secretary | Everything. Nobody else sees another's phone number or address, or any of the secretary's notes | Opens seasons, sends the letters, cancels links, moves members, keeps and ticks the cards, records anyone's answer, invites and disables swimmers' accounts |
| An admin | The same | Also gives out roles |

## Other rules
- A member can change their answer, even from leaving, until someone else accepts their peg, it's taken down, or the next season opens. But a leaver's change is refused while it would take away a held offer, whoever enters it. Their page says which applies, and names nobody.
- Pressing the answer that's showing is checked like any other press, though a Leave isn't confirmed again. If the book has a different answer, nothing is saved, and the screen says that it has changed and shows the one that stands. If the link has died or the peg has gone, it says that. Otherwise nothing happens, except that a screen whose answer was changed while it was open says so at the next press, whichever that is.
- A permanent offer is held once the secretary records "Didn't pick up" or "Wants to think it over". The hold ends when that person accepts, says no, is passed over or withdraws, or when a season opens.
- Someone may accept a permanent place while those ahead are still thinking. If one who is due hasn't been rung, the secretary is told whom to ring first, and a swimmer is told to wait for the secretary.
- A member who never answers keeps their peg, and it's offered to nobody. The secretary is shown whom to chase.
- A member may rest several winters running. The secretary can look back at earlier winters in the hut.
- The reply date is a reminder, and a late answer still counts. It can't be set to a day that has passed. Days are those of Finland.
- Offers are worked out afresh from the book. One that isn't held can go if a member takes their peg back, and a winter is never held. Even a held one can go if the secretary undoes a no, backdates an applicant, takes down a peg or copies a member onto it. Opening a season ends every hold.
- Each list on the call sheet starts with the best claim, so a past borrower is below every first-timer who is due a winter.
- Someone who is due a permanent place isn't offered a winter as well, unless they turn the permanent one down.
- Once everyone has had a winter, the next goes to whoever has waited longest, however many they've had.
- A call covers every later offer of that kind in the season. Someone whose offer went can accept the next one without being rung again, and a permanent one is held at once. That includes a peg that was added for copying in a member.
- Saying no costs no position. The person isn't offered that kind of place again until next season.
- No answer, or "thinking it over", keeps an offer open until the secretary passes the person over. That counts as a no. The secretary can undo either.
- An undo puts the person's call back as it was just before the no, whoever entered that, with any hold and their right to answer on their own page. They're back to not having been rung if no call came before it, if it's about a permanent place and they've withdrawn since, or if the no was saved before the book kept earlier calls. It reverses nobody else's answer.
- The peg that has been resting longest is lent first. A new member gets an empty peg before a leaver's, and an earlier leaver's before a later one's. Both go by the order of the answers, whatever the clock says.
- A borrower who accepts a permanent place moves to it, and the borrowed peg can be lent again.
- If a borrower stops using a peg, it's lent to the next person and doesn't go back to its member, even if the yes was recorded by mistake.
- If a member leaves while their peg is lent, the borrower keeps the winter. The peg becomes a permanent place when the loan ends.
- The secretary, and nobody else, can tick "Borrowed before this book" on a new applicant's form, and tick or untick it on any card. The call sheet, the waiting list and the person's own page show it. It stays through later seasons, leaving and coming back, and changes no position, permanent offer, loan or record of winters. Cards that were saved before there was a tick are unticked.
- A winter that's handed back still counts as one borrowed, and nobody borrows twice in a season. Leaving the waiting list hands back a borrowed winter.
- The list is in order of the day of applying, and then of entry. Only the secretary can give an earlier day, and nobody a later one than today or the last on the list. Someone who comes back starts at the end.
- If the server's clock has been set back, an applicant gets the day of the last person on the list, where that's later than today. After a clock has run far ahead, an earlier day that the secretary types goes before all who have the wrong date.
- A recorded yes, a removal from the list and a day of applying can't be undone. A new card with the right day restores a position, but not the record of winters borrowed.
- Only the secretary checks that an applicant is new, by eye. A second email address gets a second card at the end of the list, which counts as a first-timer unless it's ticked.
- Members can be copied in throughout the book's first season, onto any empty peg, even one that's on offer. After that, a forgotten member has to go through the list.
- Seasons open one after another, and none before the calendar year that it starts in. Opening one ends every loan and can't be undone, so while anyone is borrowing it's refused until 1 May of that year. The Season page then says how many are, and from which day it can be opened.
- The hut has 1 to 500 pegs. The secretary can add one, or take down one that's free for a new member, even a leaver's. If it changes hands between the press and the confirming, nothing is taken down, and the secretary is told so.
- Someone who is applying or waiting can't save a phone number that has no digit. Members and the secretary can leave one empty.
- A card belongs to the account that has its email address, so no two cards share an address. A card can't hold an address with letters such as ä, so the secretary answers for someone who has no other.

### Moves
- "Move to another peg" is on a member's card. The secretary gives a peg's number, is told what will happen, and confirms. The member's own peg, or one that doesn't exist, is refused.
- If that peg is empty, the member moves there and their old one becomes empty. If another member has it, even one who is leaving, the two swap.
- Each keeps their answer, their order among those who gave the same one, and any borrower. A peg that has been lent still can't be taken back under its new number, and no offer or hold changes.
- The new number shows wherever the old one did this season, even in a letter or a receipt that's still waiting to go. It carries into the next season, and earlier winters stay as they were.
- The secretary is told where a borrower goes before confirming. The borrower is only shown the new number.
- A move sends no mail, and both members' links go on working.
- If either peg changes hands before the move is confirmed, nothing moves, and the secretary is told which. A borrower's coming or going counts, and a changed answer doesn't. It's also refused if the peg has been taken down, or a new season opened.

### Letters and receipts
- "Send the letters" first says how many will go, and which of those who haven't answered have no address. It's refused if the site has no mail set up. Opening a season sends nothing.
- Each member who has an address and hasn't answered gets their own letter, with the winter, their peg, the reply date, the secretary's message and a new link. It skips anyone who has a sent or waiting letter from today whose link still works. One that failed today doesn't count.
- A letter that goes after the reply date gives that date, and says that a late answer counts.
- If the secretary edits the notice, a link shows the new reply date and message, and a letter that's still waiting gets them too.
- A letter is from the day on which it went, or while it's waiting, the day on which it was written. So sending again during an outage of over a day adds a second letter, and both go.
- "Members to chase" shows no address, no working letter, waiting to go, sent (with the day) or failed. That goes by the newest letter whose link works. The secretary can record an answer there, and is warned before a Leave.
- Opening a link changes nothing and signs nobody in. It can be used again, even after the reply date. If the peg is lent, its page says that "someone" has it.
- All of a member's links work until the next season opens, they lose the peg, their card's address is changed or removed, or the secretary presses "Cancel their links". Getting the address or a peg back doesn't revive them, and disabling a member's account doesn't end them. A dead link and a made-up one show the same page.
- A waiting receipt gives the last number that the peg had while it was theirs in the receipt's season, however they then lose it, and even if they get another.
- A member is mailed a receipt whenever their answer is changed, whoever changes it, and once a season when their peg is first lent. These have no link. Saving the same answer, taking a permanent place and a new season send none.
- A receipt has the answer that was saved by that change. A member's receipts go in order, so the last to be sent is the one that stands. One that finds no address on the card is dropped.
- Unsent mail survives a restart, and is tried for three days from when it was written, even if the relay refuses the address. It then counts as failed, which for a receipt is only logged. A waiting letter is dropped if its member has answered or its link has died.
- A mail can arrive twice, if the server stops just as the relay takes it.
