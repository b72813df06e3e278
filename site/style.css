@import "stet/look";

@palette { color: #3f6f2a; gray: warm }

:root { --font-heading: "Iowan Old Style", "Palatino Linotype", Georgia, serif }

.tight { --gap: .375rem }

/* Whatever has a status as its class gets that status's colors. */
.fit { --tone: light-dark(#2c6a1f, #97d47f); --tint: light-dark(#e6f3dc, #1f3319) }
.wet { --tone: light-dark(#1a5896, #8cc2f5); --tint: light-dark(#deecfa, #162b40) }

.mark {
  display: inline-block; padding: .125rem .625rem; border: 1.5px solid var(--tone); border-radius: 1rem;
  background: var(--tone); color: var(--background);
  font-size: .8125rem; font-weight: 600; text-align: center; white-space: nowrap;
}

/* Forms */
.pair { display: grid; grid-template-columns: 1fr 1fr; gap: 1rem; align-items: start }
.short-form { max-width: 28rem }

.conditions { display: grid; grid-template-columns: 1fr 1fr; gap: .75rem }
.conditions label {
  position: relative; display: grid; grid-template-columns: 1fr; justify-items: center; gap: .5rem;
  padding: 1.25rem .5rem; border: 2px solid var(--border); border-radius: var(--radius);
  color: var(--tone); font-weight: 600; text-align: center; cursor: pointer;
}
.conditions label:has(:checked) { border-color: var(--tone); background: var(--tint) }
.conditions input { position: absolute; inset: .625rem auto auto .625rem; margin: 0 }
.conditions svg { width: 2rem; height: 2rem }
.conditions .field-error { grid-column: 1 / -1 }

/* Reports */
.history h3 { color: var(--muted-foreground); font: 600 .8125rem var(--font-sans) }
.history .mark { min-width: 4.5rem }
.withdrawn .mark { opacity: .6; text-decoration: line-through }

/* Signing in */
.welcome {
  display: flex; flex-wrap: wrap; gap: 2rem 4rem; min-height: 100dvh; padding: 2rem;
  place-content: center; align-items: center;
  background: repeating-linear-gradient(100deg, transparent 0 46px, color-mix(in srgb, var(--primary) 7%, transparent) 46px 92px);
}
.welcome hgroup { display: grid; gap: .75rem; max-width: 26rem }
.welcome hgroup svg { width: 3.5rem; height: 3.5rem; color: var(--primary-text) }
.welcome h1 { font-size: 2.5rem; line-height: 1.1 }
.welcome hgroup p { font-size: 1.125rem }
.sign-in { width: 100%; max-width: 24rem }
.signed-out { visibility: hidden }
.sign-in-again { width: 26rem; border: 0; background: none; box-shadow: none }
.sign-in-again[open] { display: grid; gap: 1rem }
.sign-in-again > .row { order: -1 }
.sign-in-again::backdrop { background: var(--background) }
fieldset[name=code] { display: contents }
