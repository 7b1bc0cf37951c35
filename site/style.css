@import "stet/look";

@palette { color: #3b3aa8; gray: warm }

/* Many screen reader users have some sight, so text is large and the focus is hard to miss. */
:root { --font-size: 1.125rem; --spacing: 4.5px; --radius: 0.75rem }
:focus-visible { outline: 3px solid var(--primary-text); outline-offset: 2px }
:is(h1, main):focus-visible { outline: none }
h1 { font-size: clamp(1.75rem, 1.2rem + 2.4vw, 2.6rem); line-height: 1.15; font-weight: 750 }
h2 { font-size: 1.45rem }
h3 { font-size: 1.2rem }
main { overflow-wrap: anywhere }

.skip-link {
  position: fixed;
  inset: 0.5rem auto auto 0.5rem;
  z-index: 100;
  padding: 0.5rem 1rem;
  border-radius: var(--radius);
  background: var(--card);
}
.skip-link:not(:focus) { translate: 0 -200% }

/* Signing in */
.sign-in { width: 100%; max-width: 28rem; margin-inline: auto }
.signed-out { visibility: hidden }
.sign-in-again { width: 30rem; border: 0; background: none; box-shadow: none }
.sign-in-again[open] { display: grid; gap: 1rem }
.sign-in-again > .row { order: -1 }
.sign-in-again::backdrop { background: var(--background) }
fieldset[name=code] { display: contents }
