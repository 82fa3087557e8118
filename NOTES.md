# Notes

## Open questions
None.

## Rules that must always hold
**Dye**
- Dye is counted in whole units, and no amount is ever below zero.
- No dye is lost or made. Every unit that was stocked or poured in a workshop is in one of its vats, is in one of its cloths, or was drained there by the foreman.
- What was stocked or drained stays counted. Neither total ever goes down.
- A cloth gains exactly what its vat loses.
- A bath only changes by a top-up, a dip or being replaced whole, one bath at a time. Dye never passes between vats, or from an allowance straight into a cloth.
- A cloth never gets lighter in any color.
- If a vat has changed since I looked, my dip is refused and I'm shown the new bath. That's so even if it was changed back.
- I never dip in a bath that my bench hasn't given me the chance to see.
- When my dip is refused, I can see that it was.
- I never pour more dye, or take more cloth, than my allowance.

**Orders**
- A cloth is only accepted if it matches its order, and the order still wants one.
- An order's name, shade, tolerance and pay never change once it's posted.
- Only whoever runs an open workshop changes how many cloths its orders want. Doing so never changes any dye or anyone's coins.
- A cloth that I've handed in or scrapped stays as it is.

**Turns and reservations**
- Where turns are taken, no apprentice changes a vat out of turn, and turns come in the order in which people queued.
- An order's accepted and reserved cloths never exceed what it wants. In an open workshop, a reserved cloth that matches can always be handed in.
- No apprentice can cost another their turn, their position or their reservation.

**Who may see and do what**
- A visitor who isn't signed in sees nothing of any workshop.
- Everyone who is signed in sees every workshop, with all its vats, orders, cloths and names. Only foremen and admins see email addresses.
- Only a foreman or an admin opens a workshop, and it stays in their name.
- Only the foreman who opened a workshop, or an admin, runs it: sets up vats, replaces baths, posts and withdraws orders, raises the allowance, removes apprentices, lets them back and closes it. Whoever runs a workshop can't join it, and whoever has joined it can never run it, even once they've been removed.
- Whoever opened a workshop can never join it, whatever their role is now. One who joined before this rule stays an apprentice.
- Only an apprentice who has joined a workshop pours and dips there. Nobody else can spend my allowance or touch my cloth.
- Nothing changes in a workshop once it's closed.
- Only an admin disables or enables an account, or deletes an invitation that's disabled. Nothing that a foreman does lifts an admin's disabling of an account.

**Removing a player**
- Someone who has been removed changes nothing in that workshop until they're let back.
- Removing someone or letting them back moves no dye, and gives nobody more allowance.

**Names**
- Nobody signs up or is invited under a name that's taken.

**The logbook**
- Each change to a bath, and each cloth that's accepted, has one entry, which truly says who did what and when. There are no other entries.
- The logbook is never rewritten.

## Other rules that a user would notice
**The game**
- Anyone with an account may watch any workshop, and may join it unless a rule here bars them. Two accounts get two allowances, so a group that fears spare accounts should be by invitation only. Admins are trusted.
- A workshop has up to 6 vats and 40 orders, and 60 places for apprentices. Withdrawn orders count toward the 40. No two of its vats have the same name, and nor do two orders that are still wanted. Those names are compared ignoring capitals and spaces at either end, so a doubled space or an invisible character makes another name.
- A vat holds up to 300 units of each color. A shade asks for up to 100, and can't be one that undyed cloth would match.
- The tolerance is for each color. A cloth that's over in one color and under in another is too dark, since no dip can mend it.
- A dip takes 1 to 60 minutes. They don't really pass, and the dip is over at once.
- A dip draws `minutes / (minutes + h)` of each color, rounded down, where `h` is 10 in a hot vat, 20 in a warm one and 40 in a cool one. What the rounding leaves stays in the vat. A dip that would draw no dye is refused.
- The foreman may replace a vat's bath. The old bath is counted as drained, and the ledger shows it.
- One action changes one bath at most, though several new vats may be set up at once.
- I look at a vat by opening the bench, choosing that vat, pressing "Use the new bath", getting a dip's answer, or having the bench show it as my turn there begins. Coming to the bench by Back or Forward isn't a look, and it has the vat that I left it at. The minutes stay as I last set them, for any cloth. A reload may forget both. A turn that begins behind a dialog still counts as a look.
- In any window of 360 by 640 or more, the chosen vat's three amounts are in sight whenever Dip wholly is. So is a warning, while the vat has changed since I looked. A refusal comes into sight without my scrolling. "In sight" means inside the window, and covered by no bar or notice.
- The Dip button takes no press until 0.7 seconds after the last dip's answer or the start of my turn, since neither can be taken in sooner. If the page hears of the same turn again, that's another look and another 0.7 seconds, and a refusal stays. An answer never changes which vat is chosen.
- If I leave the bench before a dip's answer has been shown, it's shown when I return, and counts as a look then. A refusal that the bench couldn't show is also told to me wherever I am.
- Two presses of Dip on two of my own devices are two dips.
- A cloth that's too dark, or whose order is filled or withdrawn, can't be dipped. Its owner can move it to another order, or scrap it. Scrapping gives back neither cloth nor dye.
- A top-up isn't refused because the vat has changed, so two people can pour at once where no turns are taken. It doesn't count as looking at someone else's change.
- The allowance is the same for everyone in a workshop, including latecomers. It can be raised, up to 2,000 units of each color and 30 cloths, and is never lowered.
- An order pays its coins for each cloth that's accepted, and withdrawing it takes none back. Apprentices with equal coins share a place.
- The foreman chooses, when opening a workshop, whether the page forecasts each dip. The formula is no secret either way.
- The starter set is loaded in 1 to 15 lots, which only multiply how many cloths each order wants.
- One account can make about 100,000 changes in a day, and any more are refused. The list of workshops has no pages.

**Changing how many cloths an order wants**
- Whoever runs an open workshop gives an order a new total from 1 to 60, with or without turns. A total below the order's accepted and reserved cloths is refused, and they're told the lowest that would do. Where no turns are taken, cloths in hand don't count toward that.
- Giving the same number changes nothing and isn't refused. A withdrawn order can't be changed, even to the same number.
- An order is filled once it has as many accepted cloths as it now wants. Raising a filled order makes it wanted again, and is refused if another order that's still wanted has its name.
- Cloths that are being dyed for the order stay with it, and keep their reservations. The change isn't in the logbook.
- If someone else changes the total while I'm giving one, mine isn't saved until I've been shown theirs. If my screen already has theirs and it's the same as mine, the form just closes.

**Queues**
- The foreman chooses, when opening a workshop, whether turns are taken, and their length of 15 to 120 seconds. Neither changes later. Only such a workshop has queues and reservations, and it shows none once it's closed. Neither is in the logbook.
- Each vat has a queue, which I join at the back, with or without a cloth, and may leave at any time. Joining another in that workshop leaves the first. Joining one that I'm in, or leaving one that I'm not in, changes nothing and isn't refused.
- Whoever is at the front has the turn, and is the only apprentice who can top up or dip there. The foreman can still replace the bath.
- A turn ends when its dip is made, its holder leaves or is removed, or its time is up, and the next begins at that moment. Top-ups, refused dips, and what I do with my cloth neither end nor lengthen it.
- Time runs by the server's clock, even with no page open or the server stopped. Setting that clock back lengthens the turns.
- A dip that's out of turn is refused for that reason, even if the vat has changed too.
- Those who are "waiting" don't include whoever has the turn, and the first of them is "next". Seconds left are rounded up.
- The bench opens at the vat that I'm queuing for. The notice of my turn leads there, and brings Dip and the bath into sight. It leads to that vat on the floor if I have no cloth in hand.

**Reservations**
- Where turns are taken, I have one cloth in hand at most. Taking it for an order, or moving it to one, reserves one of the cloths that the order wants. That's refused if all are accepted or reserved by others, or my cloth is too dark for it, and I then keep what I had.
- A reservation ends when its cloth is accepted, scrapped, moved or dipped too dark, its order is withdrawn, or its holder is removed. It never runs out with time.
- A cloth without a reservation can't be dipped or handed in. I can scrap it, or move it to an order with room, including its own.

**Removing a player**
- Whoever runs an open workshop removes an apprentice on the standings, after confirming.
- Someone who has been removed can still watch, and that workshop's screens tell them that they've been removed. They can't join it again. Other workshops aren't affected.
- They don't count toward the 60 places or the number of apprentices shown. They leave the standings, and the others' places close up.
- Their cloths stay on the drying line, and accepted ones still count toward their orders. The ledger still counts what they poured. Neither removing them nor letting them back is in the logbook.
- Only whoever runs the workshop is shown the list of who has been removed, and still is once it's closed. They can let one back while it's open and a place is free.
- Someone who is let back has their cloths, their coins and what was unspent of the allowance, counting any raise since. Coming back isn't a look at a vat, and restores no place in a queue and no reservation.
- Removing someone who is already out, or letting back someone who is already in, changes nothing and isn't refused.

**Names**
- A person's name is taken if another account has it, including a disabled or an invited one. Names are compared ignoring capitals, spaces and invisible characters, and one with nothing else in it is refused. Turkish ı and İ count as i, since their capitals overlap.
- For a taken name, the form suggests adding a surname or an initial. Someone signing up learns that it's taken only once they've given the mailed code, and can then correct it and finish with the same code.
- Inviting the same address again may keep its name, even one that it already shares. Withdrawing an invitation frees the name.
- A foreman isn't told when an invitation's mail can't be delivered.
- Accounts that already share a name keep it and still work. An admin who is added by the server's settings is never refused for their name, which is always "Admin".
- A person's name is shown without any of Unicode's invisible marks that change the direction of text.
