@import "stet/look";

@palette { color: #3f6f2a; gray: warm }

:root { --font-heading: "Iowan Old Style", "Palatino Linotype", Georgia, serif }

.tight { --gap: .375rem }

/* Forms */
.pair { display: grid; grid-template-columns: 1fr 1fr; gap: 1rem; align-items: start }
.short-form { max-width: 28rem }

/* Signing in */
.welcome {
  display: flex; flex-wrap: wrap; gap: 2rem 4rem; min-height: 100dvh; padding: 2rem;
  place-content: center; align-items: center;
  background: repeating-linear-gradient(100deg, transparent 0 46px, color-mix(in srgb, var(--primary) 7%, transparent) 46px 92px);
}
.welcome hgroup { display: grid; gap: .75rem; max-width: 26rem }
.welcome hgroup svg { width: 3.5rem; height: 3.5rem; color: var(--primary-text) }
.welcome h1 { font-size: 2.5rem; line-height: 1.1 }
.welcome hgroup p { font-size: 1.125rem }
.sign-in { width: 100%; max-width: 24rem }
.signed-out { visibility: hidden }
.sign-in-again { width: 26rem; border: 0; background: none; box-shadow: none }
.sign-in-again[open] { display: grid; gap: 1rem }
.sign-in-again > .row { order: -1 }
.sign-in-again::backdrop { background: var(--background) }
fieldset[name=code] { display: contents }
