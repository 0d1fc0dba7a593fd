@import "stet/look";

@palette { color: #8a1f3f; gray: warm }

:root {
  --font-heading: "Iowan Old Style", "Palatino Linotype", Palatino, Georgia, "Liberation Serif", serif;
  --page-width: 84rem;
  --gutter: clamp(0.75rem, 3vw, 2rem);
  --paper: light-dark(#f8f3ec, #171313);
}

body, .shell { background: var(--paper) }

.shell > header {
  padding-inline: max(var(--gutter), (100% - var(--page-width)) / 2 + var(--gutter));
}

.brand { font: 600 1.2rem var(--font-heading); color: var(--primary-text) }
h1 { font-size: 2.1rem; font-weight: 500; overflow-wrap: anywhere }
h2 { font: 500 1.4rem / 1.2 var(--font-heading) }

main {
  display: grid;
  grid-template-columns: minmax(0, 1fr);
  align-content: start;
  gap: 1.25rem;
  width: 100%;
  max-width: var(--page-width);
  margin-inline: auto;
  padding: 1.5rem var(--gutter) 3rem;
}

main > header, .panel > header {
  display: flex;
  flex-wrap: wrap;
  align-items: center;
  justify-content: space-between;
  gap: 0.75rem 1.5rem;
}

.panel {
  display: grid;
  grid-template-columns: minmax(0, 1fr);
  align-content: start;
  gap: 1rem;
  padding: clamp(0.75rem, 2vw, 1.25rem);
  border: 1px solid var(--border);
  border-radius: 0.8rem;
  background: var(--card);
}

.panel :is(h2, h3) { margin-block: 0 }

.panels {
  display: grid;
  grid-template-columns: repeat(auto-fit, minmax(min(20rem, 100%), 1fr));
  align-items: start;
  gap: 1.25rem;
}

dialog.editor { width: min(38rem, 100%); text-align: start }

/* It grows as vessels are ticked. Were it centered, they would move from under the pointer. */
dialog.editor:has(.round) { width: min(72rem, 100%); margin-top: 1rem }

/* It's so wide that its Save button is where the last change's toast would be. */
dialog.editor:has(.round) ~ .toasts, dialog.editor:has(.round) .toasts {
  --toasts-inset: 1rem 1rem auto auto;
}

dialog.editor .segmented button { min-width: 0; padding-inline: 0.3rem }
dialog.editor footer .danger { margin-inline-end: auto }

/* A warning has a line for each bottling, and there may be many. */
.toast[data-kind="warning"] {
  align-items: start;
  max-height: 60vh;
  overflow-y: auto;
  white-space: pre-line;
}

/* A row of fields in a form. */
.fields { display: flex; flex-wrap: wrap; align-items: end; gap: 0.75rem }
.fields > label { flex: 1 1 9rem; align-self: start; min-width: 0 }
.fields > label :is(input, select) { width: 100%; min-width: 0 }

/* A link that makes its whole tile clickable. */
.covering { position: static; color: inherit; font: inherit; text-decoration: none }
.covering::after { content: ""; position: absolute; inset: 0 }

@media (width < 30rem) {
  .brand { font-size: 0.95rem; line-height: 1 }
}

/* The colors of grapes, years and fields. Neighbors differ in lightness as well as in hue. */
.tone-0 { --tone: #d9743a }
.tone-1 { --tone: light-dark(#47336e, #8069b8) }
.tone-2 { --tone: #5f86b8 }
.tone-3 { --tone: light-dark(#9c2146, #bd3a60) }
.tone-4 { --tone: #eba3a6 }
.tone-5 { --tone: #d9b44a }
.tone-6 { --tone: light-dark(#27665f, #35857c) }
.tone-7 { --tone: #a8734f }
.tone-8 { --tone: #7fa355 }
.tone-9 { --tone: #8fcbd0 }
.tone-10 { --tone: light-dark(#7a3f7e, #a262a6) }
.tone-11 { --tone: #f0b273 }

.swatch {
  display: inline-block;
  flex: none;
  width: 0.7em;
  height: 0.7em;
  margin-inline-end: 0.45em;
  border-radius: 50%;
  background: var(--tone);
  print-color-adjust: exact;
}
