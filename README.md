# The Shared Dye Vats

A workshop game for several people. A foreman sets up vats and posts orders for shades. Apprentices top up the vats from a limited allowance, dip their cloth, and hand it in for coins when it matches. Every dip changes the bath for whoever comes next. NOTES.md has the rules.

    ADMIN_EMAIL=you@example.com ADMIN_PASSWORD=… stet run --watch    # then open http://127.0.0.1:8081

Sign in as that admin, open a workshop and press "Load the starter set". Whoever runs a workshop can't play in it, so create a second account to dye something. `stet run` prints the code that it would mail. It needs Node 22.15 or later, as the tests do, and a few tests need Chromium.

Anyone can create an account, unless share/joining.stet says otherwise. On the People screen, foremen invite and disable apprentices, and admins give roles. Any admin can demote or disable another.

## What's proved
These hold for every mutation, including any that's added later (src/state.stet and src/rules.stet).
- No dye is lost or made. For each color, over the whole server, what was stocked and poured equals what's in vats, in cloth or drained. That each workshop's own ledger balances is only tested.
- A cloth never gets lighter. Only its owner changes it, and nobody does once it's handed in or scrapped.
- Nobody's count of dye poured or cloths taken goes over the allowance, or is raised by someone else.
- A cloth is only accepted if it matches an order that isn't withdrawn or filled. The indexes that count cloths, for this rule and the one above, are only tested.
- Only a workshop's foreman or an admin adds its vats and orders, changes its allowance or closes it. An order's terms never change, and nothing changes in a closed workshop.
- Every change to a vat raises its revision, and the logbook is only added to.

These are proved of the functions that decide (src/dips.stet and share/).
- A dip is only made if the vat's revision is the one that was sent. One that's refused for a changed vat moves no dye, and its reply has the new bath. That the page sends the revision which the apprentice looked at is only tested.
- A dip moves each color's share from that vat into that cloth, and touches no other vat or cloth. A longer dip never draws less.
- A cloth "matches" just when every color is within the tolerance. No added dye can save one that's "too dark", and some amount can save one that "needs more dye".

## What's only tested
Everything else is, including that a fair move is accepted, who may read what, the standings and all of the page. Scenes cover stale screens, several people acting at once, lost replies, crashes and calls that skip the page. src/games.tests compares generated games with a plain model. Speed with a full workshop of 60 hasn't been measured.

No table is private, since every player may see all of the game. Email addresses aren't in those tables, and a test checks that an apprentice can't learn another's.

## Finding your way
- share/ has the arithmetic of dye, which both sides use.
- src/ is the server. Start with rows.stet, state.stet and access.stet, and then dips.stet.
- site/src/ is the page. bench_screen.stet and dip_panel.stet are where a cloth is dyed.
- `stet prove --thorough` and then `stet test --thorough --scripts` check it all. Run `stet accept` after changing a saved type.

The page uses Stet's look, data tables, dialogs, toasts, tabs, avatars and icons. A workshop's four screens are links and not widgets/tabs, so that each has an address. The logbook is a list and not a data table, since its entries are sentences.

## Putting it online
Stet's pages are experimental, and `stet doc KNOWN.pages` lists their known bugs.

For a hosting service, run `stet release --verify --target x86_64-linux-gnu` and then `stet deploy docker`, which adds a Dockerfile and out/backup. Ship everything in out/, and give it these settings. `stet doc DEPLOY BACKUPS` has the rest.
- HOST=0.0.0.0 serves other machines, and PORT is 8080 by default. HOSTS lists the names that people call it by, separated by commas, such as notes.example.com or a router's nas.lan or nas.fritz.box. The server refuses any other, apart from an address or a local name such as localhost.
- STET_BEHIND_PROXY=https says that a proxy in front of it handles TLS. With no proxy, as on a local network, set it to `none`. Passwords and cookies then travel unencrypted.
- DATA is the folder that it saves in, which has to be on a disk that lasts. After the first start, set DATA_THERE=1, so that it won't start empty if that disk is missing. Back it up with `out/backup --from FOLDER --to NEW_FOLDER`, and never with cp.
- ADMIN_EMAIL and ADMIN_PASSWORD add an admin. Use an address that's yours, since its mail can reset the password. If no admin can sign in, a new address adds another.
- SMTP is the mail relay's HOST:PORT, and SMTP_LOGIN is user:password@HOST if it needs a login. MAIL_FROM is the sender's address, and SITE_URL is where a mail's links lead.
