@import "stet/look";

@palette { color: #5b4bd6 }

:root { --radius: 0.7rem }
body { background: color-mix(in oklab, var(--primary) 3.5%, var(--background)) }

/* Layouts that several screens use. */
.cards {
  display: grid;
  grid-template-columns: repeat(auto-fill, minmax(min(var(--card-width, 17rem), 100%), 1fr));
  gap: 1rem;
  padding: 0;
  list-style: none;
}
.cards + .card { margin-top: 2rem }
.cards:empty { display: none }
.pair { display: grid; grid-template-columns: 1fr 1fr; gap: 1rem }
.short-form { max-width: 32rem }
.spread { justify-content: space-between }
.centered { width: 100%; margin-inline: auto }
.with-side { display: grid; grid-template-columns: minmax(0, 1fr); gap: 1.5rem; align-items: start }
@media (min-width: 56rem) {
  .with-side { grid-template-columns: minmax(0, 1fr) 25rem }
}
h1, h2 { overflow-wrap: anywhere }

/* Small parts. */
.emblem {
  display: grid;
  place-items: center;
  flex: none;
  width: 2.5rem;
  height: 2.5rem;
  border-radius: 0.8rem;
  color: var(--primary-text);
  background: color-mix(in oklab, var(--primary) 13%, transparent);
}
.emblem svg { width: 1.25rem; height: 1.25rem }
.person { display: flex; align-items: center; gap: 0.65rem; min-width: 0 }
.person > div { display: grid; flex: 1; min-width: 0; overflow-wrap: anywhere }
.person strong { font-weight: 550 }
.person small { color: var(--muted-foreground); font-weight: 400 }
.class-code {
  padding: 0.6rem;
  border-radius: var(--radius);
  font: 650 1.9rem ui-monospace, monospace;
  letter-spacing: 0.12em;
  text-align: center;
  color: var(--primary-text);
  background: color-mix(in oklab, var(--primary) 9%, transparent);
  user-select: all;
}
.class-card { position: relative; display: flex; flex-direction: column; align-items: start; gap: 0.35rem }
.class-card:hover { border-color: var(--primary) }
.class-card a { color: inherit; text-decoration: none }
.class-card a::after { content: ""; position: absolute; inset: 0 }
.class-card p { flex: 1; margin: 0 0 0.75rem }
.answers { max-width: none }
:root:has(.save-bar) { scroll-padding-bottom: 9rem }

/* On a phone, the bar has to clear the nav, which is then at the bottom. */
.save-bar {
  position: sticky;
  bottom: calc(var(--look-bars) - 2.5rem);
  padding-block: 0.7rem;
  box-shadow: 0 4px 24px #0002;
}
.save-bar > .alert { flex-basis: 100%; max-width: none; margin: 0 }
.save-bar > div { flex: 1; row-gap: 0 }

/* Teams. */
.first-draft { display: grid; justify-items: center; gap: 0.9rem; padding-block: 3rem; text-align: center }
.first-draft p { margin: 0; max-width: 36rem }
.draft { --card-width: 20rem }
.banner { gap: 1rem }
.banner hgroup { flex: 1 1 14rem }
.banner.attention .emblem { color: var(--warning); background: color-mix(in oklab, var(--warning) 15%, transparent) }
/* On a phone the buttons start from the left, where "Undo rerun" would appear under a finger on Rerun. */
@media (max-width: 45rem) {
  .banner .rerun { order: -1 }
}
.moves { max-width: 40rem }
.team { display: flex; flex-direction: column; gap: 0.75rem; padding: 1rem; break-inside: avoid }
.team h3 { font-size: 0.9rem; font-weight: 650 }
.seats { flex: 1; align-content: start }
.seats .person { flex: 1 }
.pin { color: var(--muted-foreground) }
.pin[aria-pressed=true] { color: var(--primary-text) }
.pin[aria-pressed=true] svg { fill: currentColor }
.meeting-times { display: grid; gap: 0.4rem; padding-top: 0.75rem; border-top: 1px solid var(--border); font-size: 0.8rem }
.meeting-times p { margin: 0; display: flex; align-items: center; gap: 0.4rem; font-weight: 550 }
.spans { margin: 0; display: flex; flex-wrap: wrap; align-items: center; gap: 0.3rem }
.spans button { font-size: inherit }
.span { padding: 0.15rem 0.45rem; border-radius: 6px; background: var(--muted); white-space: nowrap }
.members { display: grid; flex: 1; align-content: start; gap: 0.5rem; padding: 0; list-style: none }
.my-team { border-color: var(--primary); padding: clamp(1rem, 3vw, 2rem) }
.my-team h2 { font-size: 1.6rem; color: var(--primary-text) }
.my-team .members { grid-template-columns: repeat(auto-fill, minmax(14rem, 1fr)); gap: 0.9rem }

/* The week's grid. */
.week {
  display: grid;
  grid-template-columns: auto repeat(7, minmax(0, 1fr));
  gap: 3px;
  user-select: none;
}
.week-day { font-size: 0.8rem; font-weight: 600; text-align: center }
.week-day button { width: 100%; padding-block: 0.3rem; text-align: center; justify-content: center }
.week-time {
  align-self: center;
  padding-inline-end: 0.3rem;
  font-size: 0.72rem;
  line-height: 1;
  text-align: end;
  color: var(--muted-foreground);
}
.hour { display: grid; place-items: center; min-height: 1.25rem; border-radius: 5px; background: var(--muted) }
.hour.heat { font-size: 0.7rem; background: color-mix(in oklab, var(--primary) var(--heat), var(--muted)) }
.hour.shared { background: var(--primary) }
button.hour { min-height: 1.9rem; color: var(--primary-foreground) }
button.hour:hover { box-shadow: inset 0 0 0 2px var(--primary) }
button.hour svg { width: 0.9rem; visibility: hidden; pointer-events: none }
button.hour[aria-pressed=true] { background: var(--primary) }
button.hour[aria-pressed=true] svg { visibility: visible }

/* Signing in. */
.welcome {
  display: grid;
  grid-template-columns: repeat(auto-fit, minmax(min(22rem, 100%), 1fr));
  align-content: center;
  align-items: center;
  gap: 2rem 4rem;
  max-width: 62rem;
  min-height: 100dvh;
  margin-inline: auto;
  padding: 1.5rem;
}
.welcome h1 { font-size: clamp(1.8rem, 4vw, 2.6rem); line-height: 1.1 }
.welcome ul { padding: 0.75rem 0 0 }
.sign-in { width: 100%; max-width: 24rem; margin-inline: auto }
.signed-out { visibility: hidden }
.sign-in-again { width: 26rem; border: 0; background: none; box-shadow: none }
.sign-in-again[open] { display: grid; gap: 1rem }
.sign-in-again > .row { order: -1 }
.sign-in-again::backdrop { background: var(--background) }
fieldset[name=code] { display: contents }
