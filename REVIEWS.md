# Reviews

## 2027-01-09, of commit d364b11
Three bugs, all on the bench. The first can spoil a cloth. I found none in the server.

### Bugs
**1. After one late update, the bench dips in a bath that I've had no time to see.**
- Input: Turns of 15 seconds, and the starter set. Bo has an undyed cloth for Rose pink, and its bench is open at Madder with the minutes at 3. Ann queues there at 0 s, and Bo behind her. One answer to Bo's `/_calls/live`, sent at about 12.3 s, is held until 16 s. Ann pours 100 red at 14.5 s, and lets her turn run out. Bo presses Dip at 16.3 s.
- Right answer: The dip is refused and the new bath shown, as SPEC.md says, since Bo looked at 160 red. If his turn counts as starting again at 16.3 s, then NOTES.md says that Dip takes no press for 0.7 seconds, as happens when nothing is late.
- What it did: The dip was made about 30 ms after the new bath first appeared, with no warning. It drew 33 red, so the cloth was too dark and lost its reservation.

      15.1 s  It's your turn   160 red  "add 20 red", Matches    Dip is off
      15.8 s  It's your turn   160 red  "add 20 red", Matches    Dip is on
      16.0 s  You're next      160 red  "add 20 red", Matches    Dip is off
      16.3 s  It's your turn   260 red  "add 33 red", Too dark   Dip is on at once

- Seen on the built server in Chromium, behind a proxy that held that answer, in both of two tries. In a scene, with `new_class` and `queue_at_madder`, set `:late_reply(3s)` on Bo's tab for `only: "/_calls/live"` at second 26, have Ann pour at second 29, and press at 31.3. With `:late_reply(2s)` at second 28, a warning shows for a quarter of a second, and the dip is made all the same.

**2. A dip that's made just after Back loses its answer, and the next is refused because of my own dip.**
- Input: No turns, and the starter set. Bo's bench is at Madder, with the minutes at 3. He goes to Account, and Ann tops up Weld. He comes Back while `/_calls/vats/list` and `/_calls/live` each take a second, and presses Dip after 0.8 s and again after 2.5 s.
- Right answer: He's told "Your cloth drew 20 red", and the second dip is made. NOTES.md says that a dip's answer is a look, and nobody else touched Madder.
- What it did: The first dip was made, but not reported. The bench said "Madder has changed since you looked. It had 160 red, and Bo has left it with 140 red", and refused the second. If Ann tops up Madder instead, the first dip is rightly refused, but he isn't told so, and the second is refused for the same change. No dye is lost. Seen on the built server in Chromium.

**3. After a reload, Back opens the bench at another vat.**
- Input: In `madder_game`, with a second vat called Woad, Ann chooses Woad on her bench. She goes to the floor, reloads it, and presses Back.
- Right answer: The bench is at Woad. NOTES.md says that it "has the vat that I left it at", and only excepts a reload for the minutes.
- What it did: It was at Madder, with its current bath. Seen in a scene. It does little harm, and NOTES.md could allow it instead.

### For the owner to decide
- **Should a total be allowed below the accepted and reserved cloths?** This is NOTES.md's open question. With two reservations, changing Russet to 1 is refused. A foreman who is short of time then has to wait, remove a player or withdraw the order.
- **Should anyone be able to sign up?** Bo was removed, signed up again as bo+2@example.com, and joined the same workshop with a new allowance. He did so as "Аnn" with a Cyrillic А, so the standings showed two Anns that look the same. "ＡＮＮ" and "Ann (you)" also pass as other names.
- **Should withdrawn orders count toward the 40?** With 6 on the board and 34 withdrawn, "Post an order" is gone, and nothing says why.
- **Should giving the same number ever be refused?** The ticket says no. If someone else has just changed Russet to 10 and my screen hasn't heard, my 10 is refused as a clash. The total is right either way.
- **Should turns follow the server's clock this closely?** Setting it back an hour gave Ann a turn of 3,622 seconds, which the foreman can only end by removing her. Stopping the server for one turn's length cost her the turn.

### What else I tried
- **The built server:** a visitor at nine queries, another foreman and an apprentice changing a total, ids from another workshop, a foreman re-inviting or deleting a member or an invited admin, huge and negative amounts, a repeated call, and four calls racing for the last reservation. Each got the right answer. A flood of 100 calls at a time from one account slowed another's moves to 35 ms.
- **Its data:** after `kill -9` during top-ups, all 302 that had been answered were in the ledger and the logbook, and the queues and reservations were kept. It refuses a journal that's cut short, and a second server on the same folder. A linked folder works. ADMIN_EMAIL doesn't promote an existing or invited account.
- **The page:** odd numbers in the forms, lost replies, double clicks, forms and questions left open while others act, a hidden tab, and a restart or an ended session at the bench. After a "Join the queue" whose replies were all lost, the next press, made once that turn was over, was taken for a repeat. The page said so, and another press worked.
- **The largest workshop,** with 60 players, 6 vats, 40 orders and 1,800 cloths: Chromium drew the drying line within 2 seconds. The page's forecast and verdict were right for one bath at every heat and number of minutes.
