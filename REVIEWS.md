# Reviews

## 2027-01-09, a second review, of commit 5eb4077
The code is as it was for the review below, whose bugs and questions still stand. I looked at phones, accounts, mail and the disk. Three more bugs: two on a phone's bench, which can each spoil a cloth, and a small one in accounts. I saw all three on the built server, through Chromium, with no fault in the network. The phones were emulated.

### Bugs
**1. On a short phone, the notice of my turn covers the new bath, which counts as seen all the same.**
- Input: Turns of 30 seconds, no forecasts, and the starter set. Ann queues at Madder, and Bo behind her. Bo has an undyed cloth for Rose pink, and a window of 390 by 664. He sets the minutes to 3, and waits at the foot of the bench, where he sees Dip and Madder's 160 red. Ann dips a cloth for Bishop's purple for 8 minutes. Bo presses Dip 2 seconds later.
- Right answer: He sees the 115 red before his dip is made, or else it's refused and the new bath shown, as SPEC.md says. NOTES.md only counts the start of a turn as a look if the bench shows the bath.
- What it did: "It's your turn" covered the Red row in the same frame as that changed, so 115 was never on the screen, and there was no warning. The dip was made. It drew 15 red in place of 20, missed the order and used up his turn. If Ann first pours 100 red and then dips for 2 minutes, he's warned of the pour until his turn begins, and his cloth then comes out too dark.
- It's the same at 360 by 640, and not at 390 by 800. With forecasts on at 390 by 664, the forecast is in sight, but the Red row and Dip don't both fit during his turn. "Go to the vat" leaves Dip below the screen there.

**2. On a phone, a refused dip can look like a press that did nothing, and pressing again makes the dip.**
- Input: Turns of 30 seconds, and the starter set. Bo has an undyed cloth for Rose pink, a window of 390 by 800 and the minutes at 3. His turn at Madder begins, and he presses "Go to the vat". Fay replaces the bath with 260 red. He presses Dip, and presses it again 1.5 seconds later.
- Right answer: He can see that the first dip was refused, since that answer is what lets the second through.
- What it did: The bath and the forecast followed Fay's change, but "Madder has changed since you looked" and then "Your dip was refused" were both wholly hidden. They began at 745 pixels, and the bottom bar covers everything from 744. The page didn't scroll, and looked the same after the refusal as before it. The second press drew 33 red, so the cloth was too dark and lost its reservation.
- It also happens without turns or forecasts, when another apprentice tops up and Dip is just above that bar.

**3. A foreman can undo an admin's disabling of someone who has been invited.**
- Input: Fay, a foreman, invites dee@example.com. An admin presses Disable on that row. On her People screen, Fay presses Delete on "apprentice, invited, disabled", and invites Dee again.
- Right answer: Dee stays shut out. NOTES.md says that only an admin disables or enables an account, and that a disabled account's name stays taken. Inviting her again without the Delete is rightly refused.
- What it did: Dee set a password and signed in, under the same name and address. The admin's list showed her as an ordinary apprentice. It does little harm, since Fay could have invited another address, and NOTES.md could allow it instead.

### For the owner to decide
- **Should my turn count as a look while a dialog covers the bench?** Bo had "How to play" open, at 1280 by 800, while Ann poured 100 red and dipped. He closed it and pressed Dip at once. There was no warning, and the cloth was too dark. The new figures were showing, dimmed, beside the dialog.
- **Should a foreman be told that an invitation couldn't be mailed?** Inviting zoé@example.com succeeded, but my relay didn't take such addresses, so nothing was sent. Only the server's log said so.

### What else I tried
- **Accounts:** signing up with an existing or invited address, or in other capitals, a disabled account's link, a reload partway through signing up, and two admins demoting each other at once, 200 times. A restart brought back neither the first admin's role nor their old password. A demoted or disabled person's open page got no more news. Sixty people signed up at once. Each got the right answer.
- **Mail:** refused, deferred and hanging addresses didn't hold up a good one, and the hanging ones were sent after `kill -9`. With no mail settings, joining and inviting say so.
- **The disk:** when writes failed, and when the data's folder was replaced while in use, a top-up was refused and wasn't saved. With 220,000 entries in one logbook, the server restarted within a second, the ledger balanced, and paging gave every entry once, in order. The server library refused one account's changes with 429 after 100,000 of them, though NOTES.md says that there's no limit.
- **The page:** presses before the script has loaded, a bath that changes meanwhile, the minutes across two cloths with Back and a reload, Back while a question is open, Escape at "Sign in again", sorting the standings and then removing someone, and the logbook's pages. Names with markup, `%SCRIPTS%`, NUL, emoji or Hebrew broke no screen. Empty, partial and huge ids found nothing.
- **Not tried:** backups and the Dockerfile. `stet release` passes, but `--verify` and `stet deploy docker` need extra tools that this toolchain lacks.

## 2027-01-09, of commit d364b11
Three bugs, all on the bench. The first can spoil a cloth. I found none in the server.

### Bugs
**1. After one late update, the bench dips in a bath that I've had no time to see.**
- Input: Turns of 15 seconds, and the starter set. Bo has an undyed cloth for Rose pink, and its bench is open at Madder with the minutes at 3. Ann queues there at 0 s, and Bo behind her. One answer to Bo's `/_calls/live`, sent at about 12.3 s, is held until 16 s. Ann pours 100 red at 14.5 s, and lets her turn run out. Bo presses Dip at 16.3 s.
- Right answer: The dip is refused and the new bath shown, as SPEC.md says, since Bo looked at 160 red. If his turn counts as starting again at 16.3 s, then NOTES.md says that Dip takes no press for 0.7 seconds, as happens when nothing is late.
- What it did: The dip was made about 30 ms after the new bath first appeared, with no warning. It drew 33 red, so the cloth was too dark and lost its reservation.

      15.1 s  It's your turn   160 red  "add 20 red", Matches    Dip is off
      15.8 s  It's your turn   160 red  "add 20 red", Matches    Dip is on
      16.0 s  You're next      160 red  "add 20 red", Matches    Dip is off
      16.3 s  It's your turn   260 red  "add 33 red", Too dark   Dip is on at once

- Seen on the built server in Chromium, behind a proxy that held that answer, in both of two tries. In a scene, with `new_class` and `queue_at_madder`, set `:late_reply(3s)` on Bo's tab for `only: "/_calls/live"` at second 26, have Ann pour at second 29, and press at 31.3. With `:late_reply(2s)` at second 28, a warning shows for a quarter of a second, and the dip is made all the same.

**2. A dip that's made just after Back loses its answer, and the next is refused because of my own dip.**
- Input: No turns, and the starter set. Bo's bench is at Madder, with the minutes at 3. He goes to Account, and Ann tops up Weld. He comes Back while `/_calls/vats/list` and `/_calls/live` each take a second, and presses Dip after 0.8 s and again after 2.5 s.
- Right answer: He's told "Your cloth drew 20 red", and the second dip is made. NOTES.md says that a dip's answer is a look, and nobody else touched Madder.
- What it did: The first dip was made, but not reported. The bench said "Madder has changed since you looked. It had 160 red, and Bo has left it with 140 red", and refused the second. If Ann tops up Madder instead, the first dip is rightly refused, but he isn't told so, and the second is refused for the same change. No dye is lost. Seen on the built server in Chromium.

**3. After a reload, Back opens the bench at another vat.**
- Input: In `madder_game`, with a second vat called Woad, Ann chooses Woad on her bench. She goes to the floor, reloads it, and presses Back.
- Right answer: The bench is at Woad. NOTES.md says that it "has the vat that I left it at", and only excepts a reload for the minutes.
- What it did: It was at Madder, with its current bath. Seen in a scene. It does little harm, and NOTES.md could allow it instead.

### For the owner to decide
- **Should a total be allowed below the accepted and reserved cloths?** This is NOTES.md's open question. With two reservations, changing Russet to 1 is refused. A foreman who is short of time then has to wait, remove a player or withdraw the order.
- **Should anyone be able to sign up?** Bo was removed, signed up again as bo+2@example.com, and joined the same workshop with a new allowance. He did so as "Аnn" with a Cyrillic А, so the standings showed two Anns that look the same. "ＡＮＮ" and "Ann (you)" also pass as other names.
- **Should withdrawn orders count toward the 40?** With 6 on the board and 34 withdrawn, "Post an order" is gone, and nothing says why.
- **Should giving the same number ever be refused?** The ticket says no. If someone else has just changed Russet to 10 and my screen hasn't heard, my 10 is refused as a clash. The total is right either way.
- **Should turns follow the server's clock this closely?** Setting it back an hour gave Ann a turn of 3,622 seconds, which the foreman can only end by removing her. Stopping the server for one turn's length cost her the turn.

### What else I tried
- **The built server:** a visitor at nine queries, another foreman and an apprentice changing a total, ids from another workshop, a foreman re-inviting or deleting a member or an invited admin, huge and negative amounts, a repeated call, and four calls racing for the last reservation. Each got the right answer. A flood of 100 calls at a time from one account slowed another's moves to 35 ms.
- **Its data:** after `kill -9` during top-ups, all 302 that had been answered were in the ledger and the logbook, and the queues and reservations were kept. It refuses a journal that's cut short, and a second server on the same folder. A linked folder works. ADMIN_EMAIL doesn't promote an existing or invited account.
- **The page:** odd numbers in the forms, lost replies, double clicks, forms and questions left open while others act, a hidden tab, and a restart or an ended session at the bench. After a "Join the queue" whose replies were all lost, the next press, made once that turn was over, was taken for a repeat. The page said so, and another press worked.
- **The largest workshop,** with 60 players, 6 vats, 40 orders and 1,800 cloths: Chromium drew the drying line within 2 seconds. The page's forecast and verdict were right for one bath at every heat and number of minutes.
