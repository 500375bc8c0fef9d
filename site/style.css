@import "stet/look";

@palette { color: #e2b24c; gray: warm }

:root {
  --font-heading: "Iowan Old Style", "Palatino Linotype", Palatino, Georgia, "Liberation Serif", serif;
  --gold: #e9bd5a;
  --line: #ffffff1a;
}

body { min-height: 100dvh; overflow-x: clip; background: radial-gradient(90% 60% at 50% 28%, #26201b, #0e0c0b) #0e0c0b; }
html { overflow-x: clip; }
h1, h2 { font-family: var(--font-heading); font-weight: 400; letter-spacing: 0.01em; }
h1 { margin: 0; font-size: 1.9rem; color: var(--gold); }

/* Each bowl has its size, its metal, and a tint for its words and drawings. */
.dusk { --size: 1; --metal: #6b4630; --metal-light: #d9a579; --metal-dark: #170c07; --tint: #eeb48a; }
.tide { --size: 0.94; --metal: #2c6a63; --metal-light: #8cc7b8; --metal-dark: #061615; --tint: #8fd9c8; }
.frost { --size: 0.88; --metal: #474d63; --metal-light: #b4bcd6; --metal-dark: #0c0c15; --tint: #b7c3f2; }

main { display: grid; grid-template-columns: minmax(0, 1fr); gap: 0.5rem; align-content: space-evenly; max-width: 92rem; min-height: 100dvh; margin: 0 auto; padding: 0.75rem 1.5rem; background: none; }
main > header { z-index: 1; display: flex; gap: 0.6rem 1.5rem; align-items: center; justify-content: space-between; }
main > header .row { flex: none; max-width: 100%; }

.confirm h2 { overflow-wrap: anywhere; }

.lead { display: grid; color: var(--muted-foreground); }
.lead p { grid-area: 1 / 1; margin: 0; }
.lead.found { color: var(--gold); }
.lead.found .instructions { visibility: hidden; }

/* An alert that has its words on one side and a button on the other. */
.with-button { display: flex; gap: 1rem; align-items: center; justify-content: space-between; }
.with-button p { margin: 0; }
.with-button button { flex: none; }

.stations { display: grid; grid-template-columns: repeat(3, 1fr); gap: 1rem; }
.workbench { display: grid; grid-template-columns: 20rem 1fr auto; gap: 1.25rem 2rem; align-items: center; margin-top: 0.6rem; padding-top: 1.1rem; border-top: 1px solid var(--line); }

/* Notices go over the title, since the tools that they ask for are at the bottom. */
.toasts { --toasts-inset: 1rem auto auto 1rem; }

@media (max-width: 1050px) {
  main > header { flex-wrap: wrap; }
  .workbench { grid-template-columns: 20rem auto; justify-content: space-between; }
  .workbench .ribbons { grid-column: 1 / -1; order: -1; }
}

/* On a phone the pot stays in reach at the bottom, and on an upright one the bowls are in a column. */
@media (max-width: 740px), (max-height: 500px) {
  main { gap: 1.25rem; padding: 1rem 0.75rem 0; }
  h1 { font-size: 1.6rem; }
  .workbench { display: contents; }
  .openers { display: flex; gap: 0.35rem; justify-self: end; }
}

@media (max-width: 740px) {
  .stations { grid-template-columns: minmax(0, 26rem); justify-content: center; }
}
