@import "stet/look";

@palette { color: #27455f; gray: warm }

/* Paper is cream by day and by night, so the palette's dark colors are never used. */
:root {
  color-scheme: light;
  background: var(--desk);

  --paper: #f8f1dc;
  --ink: #22303f;
  --pencil: #635b4b;
  --red-ink: #a8281e;
  --green-ink: #2c6540;
  --rule: #d5d9cd;
  --margin-rule: #dd9d8e;
  --edge: #c9bb95;
  --highlight: rgb(245 205 70 / 0.35);
  --cover: #6b2a24;
  --desk: #23343b;

  --font-sans: "Iowan Old Style", "Palatino Linotype", Palatino, Charter, "Liberation Serif", serif;
  --font-heading: var(--font-sans);
  --font-size: 1rem;
  --radius: 0.3rem;
  --background: light-dark(#f8f1dc, black);
  --card: light-dark(#fcf8ea, black);
  --popover: light-dark(#fcf8ea, black);
  --accent: light-dark(#f3e9c9, black);
  --secondary: light-dark(#f3e9c9, black);
  --border: #c9bb95;
}

body {
  min-height: 100dvh;
  background: radial-gradient(ellipse at 50% 30%, #39525b, var(--desk) 75%) var(--desk);
  color: var(--ink);
  font-variant-numeric: lining-nums tabular-nums;
}

button:not(.ghost, .primary, [role], .toast *) {
  border: 1px solid var(--edge);
}

/* Each island has an ink, and a paler wash for drawings. */
.for-arnsay {
  --island: #1b6a66;
  --wash: #8fc7bb;
}

.for-bruna {
  --island: #8d5a08;
  --wash: #edc271;
}

.for-calfholm {
  --island: #61479a;
  --wash: #bcabdd;
}

/* The inks in which notes are written. */
.trouble {
  color: var(--red-ink);
}

.caution {
  color: var(--ink);
}

.good {
  color: var(--green-ink);
}

.remark {
  color: var(--pencil);
}

/* These can hold a name, which may be one long word. */
.name,
.note,
.commentary,
.toast,
[role="alert"] {
  overflow-wrap: anywhere;
}

/* A notice is a slip of paper laid on the book. */
.toast {
  border: 0;
  border-left: 4px solid var(--red-ink);
  background: #fffbe9;
  box-shadow: 0 0.4rem 1.2rem rgb(0 0 0 / 0.4);
  font-size: 1rem;
}

.page-head {
  display: flex;
  flex-wrap: wrap;
  align-items: center;
  justify-content: space-between;
  gap: 0.5rem;
  padding-bottom: 0.55rem;
  border-bottom: 3px double var(--ink);
}

.page-head :is(h1, h2) {
  margin: 0;
  font-size: 1.75rem;
  font-weight: 700;
  letter-spacing: 0;
  line-height: 1.1;
}

.page-head hgroup p {
  margin: 0;
  color: var(--pencil);
  font-size: 0.95rem;
  font-style: italic;
}

.toast[data-kind="success"] {
  border-color: var(--green-ink);
}

@media print {
  :root,
  body {
    background: none;
  }

  button {
    display: none;
  }
}
