@import "stet/look";

/* The colors are a workroom's: a green cutting mat, pattern paper and a yellow tape. */
@palette { color: #1f6355; gray: warm }

:root {
  --font-heading: "Iowan Old Style", "Palatino Linotype", Palatino, Georgia, "Liberation Serif", serif;
  --font-size: 15px;
  --paper: light-dark(#f7f2e7, #171613);
  --mat: #1d4a41;
  --tape: #f4c84a;
  --ink: #33291c;
  --yes: light-dark(#1b6b3f, #7fd6a0);
  --ask: light-dark(#8a5600, #f0be5c);
  --no: light-dark(#ad2a22, #ff9a90);
}

@media screen {
  :root, body { background: var(--paper); }
}

h1, h2, h3 { margin: 0; font-family: var(--font-heading); letter-spacing: 0; }
p, figure { margin: 0; }

[data-verdict] { --tone: var(--muted-foreground); }
[data-verdict="yes"] { --tone: var(--yes); }
[data-verdict="ask"] { --tone: var(--ask); }
[data-verdict="no"] { --tone: var(--no); }
