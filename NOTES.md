# Notes

## Open questions
The brief is silent on these. Each has the answer that the app gives today.

- **What share does a dip draw?** `minutes / (minutes + h)` of each color, rounded down, where `h` is 10 in a hot vat, 20 in a warm one and 40 in a cool one. What the rounding leaves stays in the vat.
- **Do the minutes really pass?** No. They're a number that the apprentice chooses, and the dip is over at once.
- **Is the tolerance for each color, or for all three together?** For each. A cloth that's over in one color and under in another is too dark, since no dip can mend it.
- **May dye ever leave the game?** A muddied vat could make every order impossible, so the foreman may replace its bath. The old bath is counted as drained, and the ledger shows it.
- **Who may play?** Anyone with an account may watch or join any workshop. Someone with two accounts gets two allowances, so a group that minds should let people in by invitation only.
- **May a foreman remove a player?** No. A stranger can muddy the vats, keep everyone's dips refused by pouring a unit at a time, or fill the 60 places with spare accounts. Disabling an account stops it, but doesn't free its place. The alternative is for the foreman to admit and remove players.
- **May a foreman who is playing use the People screen?** Yes. So one who has joined another's workshop can disable a rival there. A foreman who is demoted may also join the workshop that they set up. The alternative is to keep disabling for admins, and to bar a workshop's own foreman for good.
- **May two people have the same name?** Yes, so a player can pass for another, or for the foreman, in the logbook and the standings. The alternative is to refuse a name that's taken. The names of vats and orders can look alike too, by a doubled space or an invisible character.
- **Is 60 too many for one workshop?** It's allowed, but any change to a vat refuses every dip that was planned in it. With 60 players at four vats, each pouring or dipping every ten seconds and taking two to decide, about seven dips in eight are refused. The alternative is a lower limit, or more vats.
- **May one action change several baths?** No. None does today, and the rules refuse it, since dye could then pass between vats under cover of a fair move. Several new vats may be set up at once.

## Rules that must always hold
**Dye**
- Dye is counted in whole units, and no amount is ever below zero.
- No dye is lost or made. Every unit that was stocked or poured in a workshop is in one of its vats, is in one of its cloths, or was drained there by the foreman.
- What was stocked or drained stays counted. Neither total ever goes down.
- A cloth gains exactly what its vat loses.
- A bath only changes by a top-up, a dip or being replaced whole, one bath at a time. Dye never passes between vats, or from an allowance straight into a cloth.
- A cloth never gets lighter in any color.
- If a vat has changed since I looked, my dip is refused and I'm shown the new bath. That's so even if it was changed back.
- I never pour more dye, or take more cloth, than my allowance.

**Orders**
- A cloth is only accepted if it matches its order, and the order still wants one.
- An order's shade, tolerance and pay never change once it's posted.
- A cloth that I've handed in or scrapped stays as it is.

**Who may see and do what**
- A visitor who isn't signed in sees nothing of any workshop.
- Everyone who is signed in sees every workshop, with all its vats, orders, cloths and names. Only foremen and admins see email addresses.
- Only a foreman or an admin opens a workshop, and it stays in their name.
- Only the foreman who opened a workshop, or an admin, runs it: sets up vats, replaces baths, posts and withdraws orders, raises the allowance and closes it. Whoever runs a workshop can't join it, and whoever has joined it can't run it.
- Only an apprentice who has joined a workshop pours and dips there. Nobody else can spend my allowance or touch my cloth.
- Nothing changes in a workshop once it's closed.

**The logbook**
- Each change to a bath, and each cloth that's accepted, has one entry, which truly says who did what and when. There are no other entries.
- The logbook is never rewritten.

## Other rules that a user would notice
- A workshop has up to 6 vats, 40 orders and 60 apprentices. No two of its vats have the same name, and nor do two orders that are still wanted.
- A vat holds up to 300 units of each color. A shade asks for up to 100, and can't be one that undyed cloth would match.
- A dip takes 1 to 60 minutes. One that would draw no dye is refused.
- I look at a vat by opening the bench, choosing that vat, pressing "Use the new bath" or getting a dip's answer. Coming to the bench by Back or Forward isn't a look, and it has the vat that I left it at. The minutes stay as I last set them, for any cloth, until the page is reloaded.
- The Dip button takes no press until 0.7 seconds after the last dip's answer, which can't be read sooner. An answer never changes which vat is chosen.
- A cloth that's too dark, or whose order is filled or withdrawn, can't be dipped. Its owner can move it to another order, or scrap it. Scrapping gives back neither cloth nor dye.
- A top-up isn't refused because the vat has changed, so two people can pour at once. It doesn't count as looking at someone else's change.
- The allowance is the same for everyone in a workshop, including latecomers. It can be raised, up to 2,000 units of each color and 30 cloths, and is never lowered.
- An order pays its coins for each cloth that's accepted, and withdrawing it takes none back. Apprentices with equal coins share a place.
- The foreman chooses, when opening a workshop, whether the page forecasts each dip. The formula is no secret either way.
- A person's name is shown without any of Unicode's invisible marks that change the direction of text.
