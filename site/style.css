@import "stet/look";

/* Indigo on unbleached linen. The page stays quiet, so that the dyes have the color. */
@palette { color: #3b4a9c; gray: warm }

:root { --font-heading: "Iowan Old Style", "Palatino Linotype", Palatino, Georgia, serif }

.red { --dye: #d23c50 }
.yellow { --dye: #e3ae1c }
.blue { --dye: #3f74cf }

/* These have names in them, and a name may be one long word. */
h1, h2, hgroup, .alert { overflow-wrap: anywhere }
.own-name { max-width: 12rem; overflow: hidden; text-overflow: ellipsis; white-space: nowrap }

/* The cards already set each section apart, so it needs no line along its top. */
main.flow > section { border-top: 0; padding-top: 0 }

.cards {
  display: grid;
  grid-template-columns: repeat(var(--card-repeat, auto-fill), minmax(min(var(--card-width, 19rem), 100%), 1fr));
  gap: 1rem;
  padding: 0;
  list-style: none;
}
.cards:empty { display: none }
.cards > li { margin: 0; overflow-wrap: anywhere }

.cards > .card { --gap: 0.75rem; padding: 1rem }
.orders { --card-width: 18rem }
.vats { --card-width: 9.5rem }
.vats:has(> :nth-child(3)) { --card-repeat: auto-fit }
@media (width >= 40rem) { .vats { --card-width: 13rem } }
@media (width >= 75rem) { .vats:has(> :nth-child(6)) { --card-width: 10rem } }

/* A card's title, with a badge at the end of its line. */
.heading { display: flex; align-items: baseline; justify-content: space-between; gap: 0.5rem }
.heading > .badge { flex: none }

.offer { gap: 0.5rem }
.offer input { max-width: 6rem }
.buttons { --gap: 0.5rem; margin-top: auto }
.vat { scroll-margin-top: 8rem }  /* A link to a vat leaves room for the notice of a turn. */
.advice { font-size: 0.875rem }

/* A notice spans the window, so that it can't cover the bath and leave Dip in sight. */
#notices { width: calc(100% - 2rem); max-width: none }

.little-tubs { display: grid; grid-template-columns: repeat(6, 1fr); gap: 0.25rem }
.workshops > li { position: relative }
.workshops > li:hover { border-color: var(--primary) }
.workshops h2 a { color: inherit; text-decoration: none }
.workshops h2 a::after { content: ""; position: absolute; inset: 0 }

.form-dialog { width: 32rem }
.form-dialog > footer { margin-top: 1rem; text-align: end }
.form-dialog > h2 { margin-bottom: 1rem }

.side-by-side { display: grid; grid-template-columns: repeat(auto-fit, minmax(7rem, 1fr)); gap: 0.75rem }
.side-by-side.preview { align-items: center }

.welcome {
  display: grid;
  grid-template-columns: repeat(auto-fit, minmax(min(20rem, 100%), 1fr));
  place-content: center;
  align-items: center;
  gap: 2rem 3rem;
  max-width: 60rem;
  min-height: 100dvh;
  margin-inline: auto;
  padding: 1.5rem;
}
.welcome .tubs { display: flex; max-width: 24rem }
.welcome h1 { font-size: 2.5rem; line-height: 1.1 }
.welcome h1 + p { font-size: 1.15rem; color: var(--muted-foreground) }

.sign-in { width: 100%; max-width: 24rem; margin-inline: auto }
.signed-out { visibility: hidden }
.sign-in-again { width: 26rem; border: 0; background: none; box-shadow: none }
.sign-in-again[open] { display: grid; gap: 1rem }
.sign-in-again > .row { order: -1 }
.sign-in-again::backdrop { background: var(--background) }
fieldset[name=code] { display: contents }
