@import "stet/look";

@palette { color: #ffd84d; gray: cool }

/* The office is always dark, since that's when sparks show. */
:root {
  --radius: 10px;
  --font-heading: "Iowan Old Style", "Palatino Linotype", Georgia, serif;
  --ink: #0b0f1e;
  --paper: #f4f1e8;
  --faint: #9aa6cc;
  --spark: #ffd84d;
  --pencil: #8fe3ff;
  --good: #6ee7a8;
  --bad: #ff7d7d;
}

:root.dark {
  --background: #0e1324;
  --card: #171e35;
  --popover: #171e35;
  --muted: #1e2745;
  --secondary: #2c3760;
  --accent: #36426f;
  --muted-foreground: #b4bedd;
  --border: #2c3658;
}

body {
  min-height: 100dvh;
  background: radial-gradient(120% 70% at 30% 0, #1a2242, var(--background)) no-repeat var(--background);
}

.swatch { flex: none; width: 2.4rem; height: 2.4rem; border-radius: 6px; }

@media (prefers-reduced-motion: reduce) {
  * { animation: none !important; transition: none !important; }
}
