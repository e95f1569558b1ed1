@import "stet/look";

@palette { color: #8a5cd6 }

:root {
  --night: #170f22;
  --raised: #362550;
  --paper: #f8efdf;
  --gold: #ffcb47;
  --dim: #b9a9c6;
  --alarm: #c2263f;
  --radius: 12px;
  --font-heading: Georgia, "Iowan Old Style", "DejaVu Serif", serif;
}

html, body, main { background: var(--night); color: var(--paper) }
dialog, input, select { background-color: #241833; color: var(--paper) }
button.primary { background: var(--gold); color: var(--night) }
button.primary:hover { background: #ffda7a }

main {
  display: grid;
  grid-template: auto minmax(440px, 1fr) auto / minmax(0, 1fr);
  min-height: 100dvh;
}

main > header {
  display: flex;
  align-items: center;
  gap: 0.25rem;
  min-height: 3.25rem;
  padding: 0 1rem 0 1.25rem;
}

h1 {
  flex: 1;
  margin: 0;
  min-width: max-content;
  font-size: clamp(0.75rem, 3.4vw, 1.35rem);
  font-style: italic;
  font-weight: normal;
  line-height: 1.15;
}

/* A sender's name is whole in their bubble, so here it can give way. */
.whereabouts { flex-shrink: 1; min-width: 0 }
.whereabouts span { overflow: hidden; text-overflow: ellipsis; white-space: nowrap }

.stage {
  position: relative;
  overflow: clip;
  touch-action: manipulation;
  -webkit-tap-highlight-color: transparent;
}

canvas {
  position: absolute;
  width: 100%;
  height: 100%;
}

.stage.clickable { cursor: pointer }

/* These are for the keyboard. A pointer goes through them, to the canvas. */
.stage button { position: absolute; pointer-events: none }
.stage .guest { border-radius: 14px }
.stage .guest:focus-visible { outline: 3px solid #fff; outline-offset: 2px }
.stage .letter { border-radius: 6px }
.stage .letter:focus-visible { outline: 2px solid #fff; outline-offset: 3px; box-shadow: 0 0 0 3px var(--night) }

/* This has room for either the controls or the result, so that a win doesn't resize the canvas. */
main > footer {
  display: flex;
  flex-direction: column;
  align-items: center;
  gap: 0.6rem;
  min-height: 9rem;
  padding: 0.25rem 0.75rem 0.5rem;
  text-align: center;
}

main > footer p { margin: 0; font-size: 1rem; overflow-wrap: anywhere }

.entry {
  position: relative;
  display: flex;
  flex-flow: row;
  gap: 0.5rem;
  width: min(100%, 38rem);
}

.entry > * { height: 3rem }
.entry button:not(.primary, :hover) { background: var(--raised) }
.entry .primary { padding-inline: 1.25rem; font-weight: bold }

.entry .insist { color: var(--gold); white-space: nowrap }

.entry input {
  flex: 1;
  min-width: 0;
  font: 1.35rem var(--font-heading);
}

.entry input::placeholder { font-size: 0.95rem; font-style: italic }
.entry input[aria-invalid="true"] { color: #ff9aa8 }

.result { justify-content: center }
.score { display: flex; align-items: center; gap: 0.6rem; color: var(--dim) }
.stars { color: var(--gold); font-size: 1.4em; line-height: 1; white-space: nowrap }

.misheard {
  display: flex;
  flex-wrap: wrap;
  align-items: center;
  justify-content: center;
  gap: 0.4rem;
  min-height: 2rem;
  color: var(--dim);
  font-size: 0.9rem;
}

.misheard button {
  height: 2rem;
  min-height: 0;
  padding-block: 0;
  border: 0;
  border-radius: 1rem;
  background: var(--alarm);
  color: var(--paper);
}

dialog h2 { font-size: 1.5rem; font-style: italic; font-weight: normal; outline: none }

.help { display: grid; gap: 0.9rem; font-size: 0.95rem }
.help :is(p, ul) { margin: 0 }
.help ul { display: grid; gap: 0.4rem; padding-inline-start: 1.1rem }

.example { display: flex; flex-wrap: wrap; align-items: center; gap: 3px }
.example span { margin-inline-start: 0.4rem }

.example b {
  width: 1.6rem;
  border-radius: 5px;
  background: #5fd6c1;
  color: var(--night);
  font: bold 1.25rem / 2.2rem var(--font-heading);
  text-align: center;
}

.example .first { background: var(--gold) }

.rooms { margin: 0; padding: 0; list-style: none }
.rooms li { margin: 0 }

.rooms button {
  display: grid;
  grid-template-columns: 4rem 1fr auto;
  align-items: center;
  width: 100%;
  min-height: 2.75rem;
  padding: 0.2rem 0.6rem;
  border-radius: 8px;
  text-align: start;
}

.rooms button:is(:hover, [aria-current="true"]) { background: var(--raised) }
.sent :is(b, i) { overflow-wrap: anywhere }
.rooms small { color: var(--dim) }
.rooms i { display: block; color: var(--gold); font-family: var(--font-heading) }

.send { gap: 0.75rem }
.send small { color: var(--dim) }
.send .problem { color: #ff9aa8 }
.preview { margin: 0; color: var(--dim); overflow-wrap: anywhere }
.preview mark { padding: 0 0.3em; border-radius: 5px; background: var(--gold); color: var(--night) }
.share { display: grid; grid-template-columns: minmax(0, 1fr) auto; align-items: end; gap: 0.25rem 0.5rem }

/* Where --icons-only is set to a space, buttons show only their icons, and keep their words for
   screen readers. Where it isn't set, these values are invalid, and so they do nothing. */
.caption {
  position: var(--icons-only) absolute;
  clip-path: var(--icons-only) inset(50%);
  width: var(--icons-only) 1px;
  overflow: var(--icons-only) hidden;
  white-space: var(--icons-only) nowrap;
}

@media (max-width: 800px) {
  header { --icons-only: ; }
  main > footer { min-height: 10rem }
  main > footer [role="status"] { min-height: 2.7em; font-size: 0.875rem; line-height: 1.35 }
}

/* On a small screen, the bubbles, the ribbon and the field have to be in sight together. */
@media (max-width: 600px), (max-height: 651px) {
  main > header, main > header button { min-height: 2.25rem }
  main > :is(header, footer) button { font-size: 0.875rem }
  main > footer { gap: 4px; min-height: 0; padding-block: 2px 4px }

  main > footer [role="status"] {
    display: grid;
    align-content: center;
    min-height: 3.6em;
    font-size: 0.875rem;
    line-height: 1.2;
  }

  .entry > * { height: 2.75rem; min-height: 0 }
  .score { justify-content: center; min-height: 2rem; font-size: 0.875rem }

  /* There's no room for this beside the field, so it covers the count, and nothing has to move. */
  .entry .insist { position: absolute; top: calc(100% + 4px); height: 2rem; padding: 0 }
  .insist, .letters-left { width: 8.5rem }
  .misheard { justify-content: start; width: min(100%, 38rem) }
  footer:has(.insist) .letters-left { visibility: hidden }
}

/* The tests in scene/seats.tests check that the picture fits this height, and the next rule's. */
@media (max-width: 600px) {
  main { grid-template-rows: auto minmax(384px, 1fr) auto; --icons-only: ; }

  /* A sender's remark can take more lines, and by then the ribbon has gone. */
  main:has(.sent-result) { grid-template-rows: auto minmax(344px, 1fr) auto }
  h1 { min-width: 7.4em }
  main > header { gap: 0; padding-inline: 0.5rem 0 }
  main > header button { padding-inline: 0.4rem }
  main > header .whereabouts { gap: 2px; padding-inline: 0.25rem; font-size: 0.8125rem }
  .sent button { grid-template-columns: 1fr auto }
  .sent button > span:not(.stars) { grid-area: 2 / span 2 }
  .sent-result button, .sent-result .primary { flex: auto; padding-inline: 0.5rem; white-space: normal; line-height: 1.15 }
}

/* On a phone that's held sideways, the message goes beside the field. */
@media (min-width: 601px) and (max-height: 651px) {
  main { grid-template-rows: auto minmax(272px, 1fr) auto }
  main:has(.sent-result) { grid-template-rows: auto minmax(232px, 1fr) auto }

  main > footer {
    display: grid;
    grid-template-columns: minmax(0, 24rem) minmax(25rem, 32rem);
    justify-content: center;
    column-gap: 0.75rem;
  }

  main > footer [role="status"] { grid-row: span 2; align-self: start; min-height: 4.75rem }
  .entry > * { height: 2.5rem }
}
