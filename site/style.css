@import "stet/look";

@palette { color: #8f2d2d; gray: warm }

:root {
  --radius: 6px;
  --background: light-dark(#faf7f0, #151311);
  --font-book: "Iowan Old Style", "Palatino Linotype", Palatino, Georgia, "Liberation Serif", serif;
  --paper: #fbf6ea;
  --paper-ink: #2b2420;
  --baize: light-dark(#2b433c, #1c2b27);
}

h1, h2, h3 { margin: 0; font-family: var(--font-book); letter-spacing: 0 }
p { margin: 0 }

/* Whatever stands for a story takes its mood's color from one of these. */
.mood-comic { --mood: #dfa520 }
.mood-tender { --mood: #e08c9b }
.mood-wistful { --mood: #62a0cf }
.mood-uncanny { --mood: #3f9b7d }
.mood-tense { --mood: #cf532f }
.mood-bleak { --mood: #6a5b94 }
