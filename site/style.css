@import "stet/look";

/* Blue-black ink on warm paper. */
@palette { color: #27488c; gray: warm }

:root {
  --font-size: 15px;
  --font-letter: "Iowan Old Style", Charter, "Palatino Linotype", Georgia, "Liberation Serif", serif;
  --font-heading: var(--font-letter);
  --desk: light-dark(#faf7f1, #171513);
}

@media screen { .shell { background: var(--desk) } }
.brand { font-family: var(--font-letter); font-size: 1.15rem }
h1 { font-size: clamp(1.6rem, 4vw, 2.1rem); line-height: 1.15 }
h2 { font-family: var(--font-letter); font-size: 1.4rem }
small { color: var(--muted-foreground) }
:where(.paper, .card, .switch-row) p { margin-block: 0 }
.empty { max-width: none; border: 1px dashed var(--input); border-radius: 4px }
main { overflow-wrap: anywhere }

/* The title's link covers its whole card. */
.letter-cards {
  display: grid;
  grid-template-columns: repeat(auto-fill, minmax(min(19rem, 100%), 1fr));
  gap: 1rem;
  padding: 0;
  list-style: none;
}
.letter-card { position: relative; display: flex; flex-direction: column; gap: 0.35rem; margin: 0 }
.letter-card:hover { border-color: var(--ring) }
.letter-card h2 a { color: inherit; text-decoration: none }
.letter-card h2 a::after { content: ""; position: absolute; inset: 0 }
.letter-card .row { --gap: 0.4rem; margin-top: auto; padding-top: 0.75rem }

/* A letter's screens have the work on one side, and its tally in view on the other. */
.with-sidebar { margin-top: 1.75rem; display: grid; grid-template-columns: minmax(0, 1fr); gap: 2rem; align-items: start }
.with-sidebar > .stack { --gap: 1rem }
@media (min-width: 60rem) {
  .with-sidebar { grid-template-columns: minmax(0, 1fr) 20rem }
  .with-sidebar > .in-view {
    order: 1;
    position: sticky;
    top: 4.5rem;
    max-height: calc(100dvh - 5.5rem);
    overflow-y: auto;
  }
  .in-view > * { flex: none }
}

/* These fieldsets are only there to disable a sent letter's controls. */
fieldset:is(.stack, .with-sidebar) { min-width: 0; max-width: none; padding: 0; border: 0 }

.paper {
  margin: 0;
  padding: 0;
  list-style: none;
  border: 1px solid var(--border);
  border-radius: 4px;
  background: var(--card);
  box-shadow: 0 1px 2px #0000000d, 0 10px 24px -14px #3b2a1040;
}
.wording { font: 1.15rem/1.55 var(--font-letter); white-space: pre-line }
textarea.wording { min-height: 9rem; white-space: pre-wrap }
/* A field has one direction for all of its lines, and struck-out words don't reorder the rest. */
textarea[dir], .wording del { unicode-bidi: isolate }
dialog.roomy { width: 42rem }
dialog.roomy form { max-width: none }

/* This is the copy that goes to the town, so all but the sheet is left off, whatever it is. */
@media print {
  body:has(.public-letter) :not(.letter-sheet, .letter-sheet *, :has(.letter-sheet)) { display: none }
  .signed-out:has(.public-letter) { visibility: visible }
}

.sign-in { width: 100%; max-width: 24rem; margin-inline: auto }
dialog:not(.sign-in-again) .sign-in { padding: 0; border: 0; background: none; box-shadow: none }
.sign-in button { width: 100% }
.signed-out { visibility: hidden }
.sign-in-again { width: 26rem; border: 0; background: none; box-shadow: none }
.sign-in-again[open] { display: grid; gap: 1rem }
.sign-in-again > .row { order: -1 }
.sign-in-again::backdrop { background: var(--background) }
fieldset[name=code] { display: contents }
