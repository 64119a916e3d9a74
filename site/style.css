@import "stet/look";

@palette { color: #f2b632; gray: cool }

:root {
  --red: #d93a35;
  --green: #23914f;
  --blue: #2f6bdc;
  --gold: #e3a316;
  --ink: #161d30;
  --cream: #fff8e7;
  --ribbon: #b0569c;

  --font-heading: "Iowan Old Style", "Palatino Linotype", Palatino, Georgia, "DejaVu Serif", serif;
  --radius: 10px;
}

/* It's always night on the sorting floor. The light colors are for the manifest and the bill. */
:root {
  color-scheme: dark;
  --background: light-dark(#fff8e7, #141c31);
  --popover: light-dark(#fff8e7, #1d2642);
  --accent: light-dark(#f3e8cd, #232e4c);
  --secondary: light-dark(#f3e8cd, #232e4c);
  --border: light-dark(#e4d6b4, #364468);
  --muted-foreground: light-dark(#675a42, #aeb9d2);
}

/* Any shape can be filled with a paper. art/patterns.stet has the prints. */
.paper-red { fill: url(#paper-red); }
.paper-green { fill: url(#paper-green); }
.paper-blue { fill: url(#paper-blue); }
.paper-gold { fill: url(#paper-gold); }
.paper-none { fill: var(--cream); }

@media (prefers-reduced-motion: no-preference) {
  @keyframes pop {
    from { scale: 0; }
    60% { scale: 1.35; }
  }
}
