@import "stet/look";

@palette { color: #e2b24c; gray: warm }

:root {
  --font-heading: "Iowan Old Style", "Palatino Linotype", Palatino, Georgia, "Liberation Serif", serif;
  --gold: #e9bd5a;
  --line: #ffffff1a;
}

body { min-height: 100dvh; background: radial-gradient(90% 60% at 50% 28%, #26201b, #0e0c0b) #0e0c0b; }
main { max-width: 82rem; margin: 0 auto; padding: 1rem 1.5rem 1.5rem; background: none; overflow-x: clip; }
h1, h2 { margin: 0; font-weight: 400; letter-spacing: 0.01em; }
h1 { font-size: 1.9rem; color: var(--gold); }

/* Each bowl has its metal, and a tint for its words and drawings. */
.dusk { --metal: #6b4630; --metal-light: #d9a579; --metal-dark: #170c07; --tint: #eeb48a; }
.tide { --metal: #2c6a63; --metal-light: #98d8c8; --metal-dark: #061615; --tint: #8fd9c8; }
.frost { --metal: #4b4d68; --metal-light: #bcbfe2; --metal-dark: #0c0c15; --tint: #bdbff5; }

.stations { display: grid; grid-template-columns: repeat(3, 1fr); gap: 1rem; }
main > header { display: flex; flex-wrap: wrap; gap: 0.6rem 1.5rem; align-items: center; justify-content: space-between; }
.lead { margin: 0; color: var(--muted-foreground); }
.lead.found { color: var(--gold); }

.workbench { display: grid; grid-template-columns: 17rem 1fr auto; gap: 1.25rem 2rem; align-items: center; margin-top: 1.1rem; padding-top: 1.1rem; border-top: 1px solid var(--line); }
