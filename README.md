# The Shared Dye Vats

This is a game for a class or any other group, about sharing something that everyone's moves change. A foreman sets up vats of dye and posts orders for shades. Apprentices top up the vats from a limited allowance, dip their cloth, and hand it in for coins when it matches. Every dip changes the bath for whoever comes next, and whoever has the most coins at closing wins.

If the foreman chooses "Take turns", apprentices queue for each vat, and each cloth reserves room in its order. As the game goes on, the foreman can change how many cloths an order wants, and can remove a player on the standings or let them back. NOTES.md has the detailed rules.

## Dye a first cloth
You need Stet, and Node 22.15 or later. Start the server from the project's folder:

    ADMIN_EMAIL=fay@example.com ADMIN_PASSWORD=a-password stet run --watch

1. Open http://127.0.0.1:8081, and sign in as `fay@example.com` with the password `a-password`.
2. Press "Open a workshop". Name it `Monday`, untick "Take turns", and press "Open the doors". Then press "Load the starter set".
3. Whoever runs a workshop can't play in it, so press "Sign out", and then "Create an account". Enter `ann@example.com`, the name `Ann` and the password `a-password`, and press "Join".
4. The server prints the mail that it would have sent. Copy the code from the terminal into "Code", and press "Join" again.
5. Open Monday, and press "Join this workshop". Find the order for Rose pink, and press "Take a cloth".
6. The bench opens at the vat called Madder, which has 160 red. Set the minutes to 3, and press "Dip for 3 minutes". Your cloth draws 20 red, and Rose pink takes 17 to 27, so it matches.
7. Press "Hand it in". You've earned 2 coins.

Anyone can create an account, unless share/joining.stet says otherwise. On the People screen, foremen invite apprentices and withdraw those invitations. Only admins give roles, disable or enable accounts, and delete an invitation that's disabled. Any admin can demote or disable another.

## What's proved
### Of every change that the server saves
A mutation is a call that changes what the server saves. These rules also hold for any that's added later, and none may opt out by `skip_proof` (src/state.stet and src/rules.stet).

**Dye and cloth**
- No dye is lost or made in any workshop. For each color, what was stocked and poured there equals what's in its vats, in its cloth or drained (src/balance.stet). What was stocked or drained never goes down.
- A cloth gains exactly what one vat of its workshop loses, and that's the share for the minutes in the logbook.
- A bath only changes by a top-up from the player's own allowance, by a dip, or by being replaced whole. So dye never passes between vats, or from an allowance straight into a cloth.
- Every change to a vat adds one to its revision, the number by which a dip tells whether the vat has changed.
- A cloth never gets lighter. Only its owner changes it, and nobody does once it's handed in or scrapped. Its order is in the same workshop.
- Nobody pours more dye or takes more cloth than their allowance, and nobody else spends it.
- Each change to a bath, and each cloth that's accepted, has an entry in the logbook with the right person, time and amounts. There are no other entries, and none is changed or removed.

**Orders**
- A cloth is only accepted if it matches an order that isn't withdrawn or filled. No order is posted that undyed cloth would match.
- An order's name, shade, tolerance and pay never change. Once it's withdrawn, nothing about it does.
- Changing how many cloths an order wants changes no dye, cloth or reservation. The new total is never below the order's accepted and reserved cloths.

**Workshops and people**
- Only whoever runs a workshop adds vats and orders, replaces a bath, changes or withdraws an order, raises the allowance, removes a player, lets one back or closes it. That's its foreman or an admin, and never someone who has joined it.
- A workshop keeps its foreman, who never joins it. Nothing changes there once it's closed.
- A workshop never has more vats, orders or apprentices than share/limits.stet allows. Removed players aren't counted.
- A removed player changes nothing in that workshop. Removing them or letting them back changes no vat, cloth or allowance, nor what anyone has poured.
- Nobody is given a name that's taken or empty. They may keep one that they already have. The exception is a new admin naming themselves, which is how the settings add "Admin".

**Where turns are taken**
- Whether a workshop takes turns, and their length, never change. A workshop without turns has no queues or reservations.
- An apprentice only changes a vat while they're at the front of its queue.
- People join a queue at the back, and keep their order. Nobody else can take me out of one, except by removing me from the workshop. A turn's time only starts afresh when its holder goes.
- I have one cloth in hand at most, and it's only dipped or accepted with a reservation.
- No other apprentice can change my reservation. Whoever runs the workshop can end it, by removing me, withdrawing the order or closing the workshop.
- An order's accepted and reserved cloths never exceed what it wants. Each reservation is for a cloth in the hand of someone who is still playing (src/promises.stet).

### Of today's moves
These are about the mutations that exist now, and the functions in share/. A new mutation needs claims of its own.
- A fair move is made, and an unfair one is refused (src/fair.stet says which is which). It changes just what was asked for, and the logbook.
  - That covers an apprentice joining, topping up, taking a cloth, dipping, handing in, changing a cloth's order, scrapping, and joining or leaving a queue.
  - It covers a foreman opening, replacing a bath, changing an order's total, withdrawing an order, raising the allowance, removing, letting back and closing.
- If a vat has changed since the look that my page reports, my dip moves no dye. If the dip was otherwise fair, the reply has the new bath.
- An order's new total is only saved if the page reports the old one rightly, and isn't in the logbook. A filled order isn't raised while another that's still wanted there has its name.
- A dip that's made ends my turn, and ends my reservation just when it leaves the cloth too dark. A top-up or a refused dip changes no queue.
- Joining a queue leaves any other in that workshop. Being removed ends both my place in a queue and my reservation.
- Someone else's joining or leaving never moves me back, or shortens my turn.
- Time only takes people from the front of a queue, each after a whole turn, and the next turn begins at that moment. That's proved of the arithmetic in share/queue.stet. That the server applies it, with the workshop's own length of turn, is only tested.
- In an open workshop, a reserved cloth that matches can be handed in, unless its order has been withdrawn.
- A cloth "matches" just when every color is within the tolerance. No added dye can save one that's "too dark". Some amount can save one that "needs more dye", though the vats may not have it.
- A longer dip in the same bath never draws less.
- The check on a new or invited person's name refuses it just when it's empty, or is taken and not already theirs.
- The call that disables or enables an account is refused for anyone but an admin. So is the one that deletes an invitation, if that's disabled.

### Where the proofs stop
- They cover what's saved and what a move replies. What the screens show, including coins and standings, is only tested.
- The server takes the page's word for what I've looked at. So "my dip is refused if the vat has changed since I looked" is only tested on the page's side.
- Who gets to be a foreman or an admin, and which names count as the same or as empty, are only tested. The proofs also take the game's numbers, such as its limits and how fast each heat dyes, from the code.
- They take the store and the sign-in library on trust, and say nothing of a call that panics. Such a call saves nothing, and a search of generated requests finds none.
- They cover the changes that this build makes. For data that another build saved, the server only checks, as it starts, that the dye adds up over all workshops together, and that each cloth has its order.
- A mutation that's added later could dip without checking the vat's revision, or pour nothing and so have everyone's planned dips refused.
- Turns go by the server's clock. If that jumps forward, the turns that it skips are lost, as they are while the server is stopped. If it's set back, the current turn lasts that much longer.

## What's checked but not proved
- Only a foreman or an admin sets someone else's name. That's checked at run time, on every change. That they can't rename a player, and so change whom the logbook names, is only tested.
- Only the calls that enable an account and delete an invitation may use the sign-in library's functions that enable or remove one. The compiler checks that (src/main.stet). That inviting, signing up or resetting a password leaves a disabled account disabled is only tested.
- Only src/people.stet may list the members, and the game's modules can't look one up. The compiler checks that (package.stet). No table is private, since every player may see all of the game, and email addresses aren't in those tables.

## What's only tested
- Tests show that a fair vat, order or starter set is accepted and saved as it was sent, with its lots, and that their names aren't repeated.
- Every query is only tested. That includes the queues and reservations that are shown, that a withdrawn order or a closed workshop shows none, the standings, who is shown the removed players, the logbook's pages and the ledger's screen. A `tested claim` compares that screen's sums with the ones that are proved to balance.
- Tests show that a visitor learns nothing of any workshop, and that an apprentice can't learn another's email address. The rest of accounts and roles is only tested too, including that a taken name isn't revealed before the mailed code, and that withdrawing an invitation frees its name.
- All of the page is only tested. That includes sending a dip with the revision that the apprentice looked at, the form for an order's total, the countdown, counting the start of a turn as a look, the pause of 0.7 seconds, and what's in sight.

Most tests are scenes, which run the real page against the real server. They cover stale screens, several people acting at once, lost replies, crashes and calls that skip the page. These files go further:
- src/games.tests plays generated games in two workshops, and in a third where turns are taken. It compares them with the plain model in src/model.tests.
- src/state.tests breaks each rule on purpose, apart from a workshop's own balance and src/promises.stet, which are proved and never run.
- src/bench_visits.tests and src/bench_dipping.tests generate visits to the bench, with slow answers, late updates, Back and turns. They check that it makes just the dips that were meant, and reports each one.
- src/bench_sight.tests scrolls the bench in Chromium, in generated windows with and without an emulated touch screen. No real phone was tried.
- test/earlier_data.mjs starts the built server on data from before names were compared, from before turns, and from before an order's total could change.

## Limits
### Names and accounts
- A new account can't have a name that another has, ignoring capitals, spaces and invisible characters. Accents and punctuation do make another name. Letters that merely look alike aren't caught, so "Fay" with a Cyrillic "а", or "Al" beside "AI", passes as another name.
- Accounts that shared a name before names were compared still do, and every admin from the settings is called "Admin". Likewise, someone who joined their own workshop before that was barred is still its apprentice.
- A foreman isn't told when an invitation's mail can't be delivered.

### What the bench keeps in sight
The page can't know where someone's eyes are, so the bench keeps to one rule. In any window of 360 by 640 or more, whenever Dip is wholly in sight, so are the chosen vat's three amounts, and a warning if the vat has changed since they looked. A refusal is scrolled into sight. "In sight" means inside the window, and covered by no bar or notice.

Nothing is promised for a smaller window, or for a dip that's sent by Enter while Dip is out of sight. The start of a turn counts as a look wherever the bench is scrolled to, and even if it begins behind a dialog.

### Speed
These figures were measured by hand, on four cores. A full workshop has 60 players and 1,800 cloths. It can have more cloths, since a removed player's stay.

| Where | What | Cost |
|-|-|-|
| A full workshop, at 30 moves a second | 99 moves in 100 | up to 40 ms |
| | Everyone watches the floor | a quarter of a core |
| | Everyone watches the drying line | three cores and 240 MB |
| A full workshop with 40 orders | Changing an order's total | about 1 ms |
| The same with turns, 6 vats and 60 in one queue | A move, or a look at the queues | about 2 ms |
| | 60 who queue at once | up to 15 ms |
| 60 playing, 120 removed and 5,400 cloths | A removal | 1 ms |
| | The standings | 7 ms |
| | The drying line | 105 ms |
| 10,000 accounts | Inviting someone, or deleting a disabled invitation | 2 ms |

- The list of workshops has no pages. Once there are 1,000, it costs about as much as that full drying line.
- One account may make about 100,000 changes in a day, as fast as it likes, and any more are refused. A flood of calls slows other people's moves to about half a second.
- While anyone is queuing, each of that workshop's open pages is sent the queues every 2 seconds.

## Finding your way
- share/ has the arithmetic of dye and of queues, which both sides use.
- src/ is the server, and has the tests. Start with rows.stet, state.stet and access.stet, and then dips.stet.
- site/src/ is the page. A cloth is dyed at the bench, which bench_screen.stet and dip_panel.stet draw. looks.stet decides which bath a dip is sent with, dipping.stet decides when Dip takes a press, and turns.stet counts down.
- `stet prove --thorough` and then `stet test --thorough --scripts` check it all. Some of the tests need Chromium. Run `stet accept` after changing a saved type.

The page uses Stet's look, data tables, dialogs, toasts, tabs, avatars and icons. A workshop's four screens are links and not widgets/tabs, so that each has an address. The logbook is a list and not a data table, since its entries are sentences. So are the removed players, who are only a name and a button.

## Putting it online
Stet's pages are experimental, and `stet doc KNOWN.pages` lists their known bugs. Nobody has yet tried the Dockerfile or a backup of this app.

For a hosting service, run `stet release --verify --target x86_64-linux-gnu` and then `stet deploy docker`, which adds a Dockerfile and out/backup. Ship everything in out/, and give it these settings. `stet doc DEPLOY BACKUPS` has the rest. Back up before upgrading from a release that had no turns, since it refuses the data that this one saves.
- HOST=0.0.0.0 serves other machines, and PORT is 8080 by default. HOSTS lists the names that people call it by, separated by commas, such as notes.example.com or a router's nas.lan or nas.fritz.box. The server refuses any other, apart from an address or a local name such as localhost.
- STET_BEHIND_PROXY=https says that a proxy in front of it handles TLS. With no proxy, as on a local network, set it to `none`. Passwords and cookies then travel unencrypted.
- DATA is the folder that it saves in, which has to be on a disk that lasts. After the first start, set DATA_THERE=1, so that it won't start empty if that disk is missing. Back it up with `out/backup --from FOLDER --to NEW_FOLDER`, and never with cp.
- ADMIN_EMAIL and ADMIN_PASSWORD add an admin. Use an address that's yours, since its mail can reset the password. If no admin can sign in, a new address adds another.
- SMTP is the mail relay's HOST:PORT, and SMTP_LOGIN is user:password@HOST if it needs a login. MAIL_FROM is the sender's address, and SITE_URL is where a mail's links lead.
