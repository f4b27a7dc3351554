@import "stet/look";

@palette { color: #5b4bd6 }

:root { --radius: 0.7rem }

/* Layouts that several screens use. */
.cards {
  display: grid;
  grid-template-columns: repeat(auto-fill, minmax(min(17rem, 100%), 1fr));
  gap: 1rem;
  padding: 0;
  list-style: none;
}
.cards:empty { display: none }
.pair { display: grid; grid-template-columns: 1fr 1fr; gap: 1rem }
.short-form { max-width: 32rem }

/* Signing in. */
.sign-in { width: 100%; max-width: 24rem; margin-inline: auto }
.signed-out { visibility: hidden }
.sign-in-again { width: 26rem; border: 0; background: none; box-shadow: none }
.sign-in-again[open] { display: grid; gap: 1rem }
.sign-in-again > .row { order: -1 }
.sign-in-again::backdrop { background: var(--background) }
fieldset[name=code] { display: contents }
