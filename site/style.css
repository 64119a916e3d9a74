@import "stet/look";

@palette { color: #f2b632; gray: cool }

:root {
  --red: #d93a35;
  --green: #23914f;
  --blue: #2f6bdc;
  --gold: #e3a316;
  --ink: #161d30;
  --cream: #fff8e7;
  --ribbon: #b0569c;

  --font-heading: "Iowan Old Style", "Palatino Linotype", Palatino, Georgia, "DejaVu Serif", serif;
  --radius: 10px;
}

/* It's always night on the sorting floor. */
:root {
  color-scheme: dark;
  --background: #141c31;
  --popover: #222d4a;
  --accent: #2e3b5e;
  --secondary: #2a3656;
  --border: #364468;
  --muted-foreground: #aeb9d2;
}

/* Any shape can be filled with a paper. art/patterns.stet has the prints. */
.paper-red { fill: url(#paper-red); }
.paper-green { fill: url(#paper-green); }
.paper-blue { fill: url(#paper-blue); }
.paper-gold { fill: url(#paper-gold); }
.paper-none { fill: var(--cream); }

@media (prefers-reduced-motion: no-preference) {
  @keyframes pop {
    from { scale: 0; }
    60% { scale: 1.35; }
  }
}

/* The manifest and the bill are on paper. */
.light {
  --background: var(--cream);
  --card: var(--cream);
  --muted: #f3e8cd;
  --accent: #f3e8cd;
  --secondary: #f3e8cd;
  --border: #e4d6b4;
  --muted-foreground: #675a42;
}
