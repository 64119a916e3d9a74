main { display: grid; gap: 36px; max-width: 76rem; margin: auto; padding: 36px 24px 56px; }

header { display: grid; grid-template-columns: 5fr 8fr; align-items: center; gap: 36px; }
h1 { margin: 0; font-size: clamp(2.3rem, 4.3vw, 3.6rem); line-height: 1.05; }
h1 em { display: block; color: #ffc93c; font-style: normal; }
header p { margin: 18px 0 24px; color: var(--muted-foreground); font-size: 1.15rem; }
.start { height: 3rem; padding-inline: 22px; font-size: 1.1rem; font-weight: 700; }

@media (max-width: 52rem) {
  main { gap: 28px; padding: 24px 14px 40px; }
  header { grid-template-columns: 1fr; gap: 24px; }
}
