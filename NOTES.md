# Notes

## Rules that must always hold
**Dye**
- Dye is counted in whole units, and no amount is ever below zero.
- No dye is lost or made. Every unit that was stocked or poured in a workshop is in one of its vats, is in one of its cloths, or was drained there by the foreman. What was stocked or drained never goes down.
- A bath only changes by a top-up, a dip or being replaced whole, which drains the old bath. One action changes one bath at most, though several new vats may be set up at once. Dye never passes between vats, or from an allowance straight into a cloth.
- A cloth gains exactly what its vat loses, and never gets lighter in any color.
- I never dip in a bath that my bench hasn't given me the chance to see. If a vat has changed since I looked, even if it was changed back, my dip is refused. I can see that it was, and I'm shown the new bath.
- I never pour more dye, or take more cloth, than my allowance.

**Orders**
- A cloth is only accepted if it matches its order, and the order still wants one.
- An order's name, shade, tolerance and pay never change once it's posted. Changing how many cloths it wants never changes any dye or anyone's coins.
- A cloth that I've handed in or scrapped stays as it is.

**Turns and reservations**
- Where turns are taken, no apprentice changes a vat out of turn, and turns come in the order in which people queued.
- An order's accepted and reserved cloths never exceed what it wants. In an open workshop, a reserved cloth that matches can always be handed in.
- No apprentice can cost another their turn, their position or their reservation.

**Who may see and do what**
- A visitor who isn't signed in sees nothing of any workshop. Everyone who is signed in sees every workshop, with all its vats, orders, cloths and names. Only foremen and admins see email addresses.
- Only a foreman or an admin opens a workshop, and it stays in their name.
- Only the foreman who opened a workshop, or an admin, runs it: sets up vats, replaces baths, posts and withdraws orders, changes how many cloths they want, raises the allowance, removes apprentices, lets them back and closes it.
- Nobody joins a workshop that they run, or that they opened, whatever their role is now. Whoever has joined it can never run it, even once they've been removed.
- Only an apprentice who has joined a workshop pours and dips there. Nobody else can spend my allowance or touch my cloth.
- Someone who has been removed changes nothing in that workshop until they're let back. Removing them or letting them back moves no dye, and gives nobody more allowance.
- Nothing changes in a workshop once it's closed.
- Only an admin disables or enables an account, or deletes an invitation that's disabled. Nothing that a foreman does lifts an admin's disabling of an account.
- Nobody signs up or is invited under a name that's taken.

**The logbook**
- Each change to a bath, and each cloth that's accepted, has one entry, which truly says who did what and when. There are no other entries, and none is ever rewritten.

## Other rules that a user would notice
**Workshops**
- Anyone with an account may join a workshop, unless a rule above bars them. Two accounts get two allowances, so a group that fears spare accounts should be by invitation only. Admins are trusted.
- A workshop has up to 6 vats and 40 orders, and 60 places for apprentices. Withdrawn orders count toward the 40.
- No two of a workshop's vats have the same name, and nor do two orders that are still wanted. Those names are compared ignoring capitals and spaces at either end, so a doubled space or an invisible character makes another name.
- The foreman chooses, when opening a workshop, whether the page forecasts each dip, and whether turns of 15 to 120 seconds are taken. The formula for a dip is no secret either way.
- The allowance is the same for everyone in a workshop, including latecomers. It can be raised, up to 2,000 units of each color and 30 cloths, and is never lowered.
- The starter set is loaded in 1 to 15 lots, which only multiply how many cloths each order wants.

**Dyeing**
- A vat holds up to 300 units of each color, and a shade asks for up to 100.
- A dip takes 1 to 60 minutes. They don't really pass, and the dip is over at once.
- A dip draws `minutes / (minutes + h)` of each color, rounded down, where `h` is 10 in a hot vat, 20 in a warm one and 40 in a cool one. What the rounding leaves stays in the vat. A dip that would draw no dye is refused.
- A cloth that's over in one color and under in another is too dark, since no dip can mend it.
- A cloth that's too dark, or whose order is filled or withdrawn, can't be dipped. Its owner can move it to another order, or scrap it. Scrapping gives back neither cloth nor dye.
- A top-up isn't refused because the vat has changed, so two people can pour at once where no turns are taken.

**The bench**
- I look at a vat by opening the bench, choosing that vat, pressing "Use the new bath", getting a dip's answer, or having the bench show it as my turn there begins. My own top-up is a look too, unless another change came before it.
- Coming to the bench by Back or Forward, by signing in again or by being let back isn't a look, and it has the vat that I left it at. The minutes stay as I last set them, for any cloth. A reload may forget both.
- The Dip button takes no press until 0.7 seconds after the last dip's answer or the start of my turn, since neither can be taken in sooner. If the page hears of the same turn again, that's another look and another 0.7 seconds, and a refusal stays. Two presses on two of my own devices are two dips.
- An answer never changes which vat is chosen. If I leave the bench before one has been shown, it's shown when I return, and counts as a look then. A refusal that the bench couldn't show is also told to me wherever I am.

**Orders**
- An order pays its coins for each cloth that's accepted, and withdrawing it takes none back. Apprentices with equal coins share a place.
- An order is filled once it has as many accepted cloths as it now wants, and raising it makes it wanted again.
- A new total is from 1 to 60. If it's refused as too low, the foreman is told the lowest that would do. Where no turns are taken, cloths in hand don't count toward that.
- Giving the same total changes nothing and isn't refused, unless the order is withdrawn.
- If someone else changes the total while I'm giving one, mine isn't saved until I've been shown theirs. If my screen already has theirs and it's the same as mine, the form just closes.

**Queues**
- I may join a vat's queue with or without a cloth, and leave at any time. Joining one that I'm in, or leaving one that I'm not in, changes nothing and isn't refused.
- A turn ends when its dip is made, its holder leaves or is removed, or its time is up, even with no page open. The next begins at that moment. Top-ups, refused dips, what I do with my cloth and the foreman's replacing the bath neither end nor lengthen it.
- A dip that's out of turn is refused for that reason, even if the vat has changed too.
- Those who are "waiting" don't include whoever has the turn, and the first of them is "next". Seconds left are rounded up.
- The bench opens at the vat that I'm queuing for. The notice of my turn leads there, and brings Dip and the bath into sight. It leads to that vat on the floor if I have no cloth in hand.

**Reservations**
- Taking a cloth for an order, or moving it to one, reserves one of the cloths that the order wants. That's refused if all are accepted or reserved by others, or my cloth is too dark for it, and I then keep what I had.
- A reservation ends when its cloth is accepted, scrapped, moved or dipped too dark, its order is withdrawn, or its holder is removed. It never runs out with time.
- I can scrap a cloth that has no reservation, or move it to an order with room, including its own.

**Removing a player**
- Removing someone takes a confirmation. They can still watch, and that workshop's screens tell them that they've been removed.
- They don't count toward the number of apprentices shown. They leave the standings, and the others' places close up. Their cloths stay on the drying line, accepted ones still count toward their orders, and the ledger still counts what they poured.
- Only whoever runs the workshop is shown the list of who has been removed, and still is once it's closed. They can let one back while it's open and a place is free.
- Someone who is let back has their cloths, their coins and what was unspent of the allowance, counting any raise since. They have no place in a queue, and no reservation.
- Removing someone who is already out, or letting back someone who is already in, changes nothing and isn't refused.

**People's names**
- A disabled or an invited account's name is taken too. Turkish ı and İ count as i, since their capitals overlap. A name with nothing but spaces and invisible characters is refused.
- For a taken name, the form suggests adding a surname or an initial. Someone signing up can correct it and finish with the same code.
- Inviting the same address again may keep its name, even one that it already shares.
- A name is shown without any of Unicode's invisible marks that change the direction of text.
