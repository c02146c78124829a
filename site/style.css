@import "stet/look";

@palette { color: #1f6b4f; gray: warm }

:root {
  --font-size: 15px;
  --font-heading: "Iowan Old Style", "Palatino Linotype", Palatino, Charter, Georgia, serif;
  --slate: #1e3a30;
  --wood: #b98f5a;
  --chalk: #f4f1e6;
  --chalk-dim: #bfd0c6;
  --chalk-yellow: #f5dc7c;
}

.shell > main { max-width: 64rem }
.shell > header { padding-inline: max(1rem, 50vw - 29.5rem) }
h1, h2, h3 { overflow-wrap: anywhere }

/* A chalkboard has the same colors in light and dark mode. */
.chalkboard {
  padding: 1.5rem;
  border: 0;
  border-bottom: 0.4rem solid var(--wood);
  border-radius: var(--radius);
  background: radial-gradient(ellipse at 20% 0%, #ffffff14, transparent 65%), var(--slate);
  color: var(--chalk);
  print-color-adjust: exact;
}

.chalkboard p { color: var(--chalk-dim) }

.account-link, .back-link { display: flex; align-items: center; gap: 0.5rem; text-decoration: none }
.account-link { color: inherit }
.back-link { width: fit-content; color: var(--muted-foreground) }
.back-link:hover { color: var(--foreground) }
.badge { font-family: var(--font-sans); letter-spacing: normal }
.short-form { max-width: 40rem }
.email { display: block; font-weight: 400 }
.hint { display: block; margin-top: 0.375rem; color: var(--muted-foreground) }

.sign-in { width: 100%; max-width: 24rem; margin-inline: auto }
.signed-out { visibility: hidden }
.sign-in-again { width: 26rem; border: 0; background: none; box-shadow: none }
.sign-in-again[open] { display: grid; gap: 1rem }
.sign-in-again > .row { order: -1 }
.sign-in-again::backdrop { background: var(--background) }
fieldset[name=code] { display: contents }
