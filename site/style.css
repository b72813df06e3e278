@import "stet/look";

@palette { color: #3f6f2a; gray: warm }

:root { --font-heading: "Iowan Old Style", "Palatino Linotype", Georgia, serif }

.tight { --gap: .375rem }

/* Whatever has a status as its class gets that status's colors. */
.unknown { --tone: light-dark(#75603c, #d2bd94); --tint: light-dark(#f3eee3, #2b271e) }
.fit, .probably_fit { --tone: light-dark(#2c6a1f, #97d47f); --tint: light-dark(#e6f3dc, #1f3319) }
.wet, .probably_wet { --tone: light-dark(#1a5896, #8cc2f5); --tint: light-dark(#deecfa, #162b40) }

.mark {
  display: inline-block; padding: .125rem .625rem; border: 1.5px solid var(--tone); border-radius: 1rem;
  background: var(--tone); color: var(--background);
  font-size: .8125rem; font-weight: 600; text-align: center; white-space: nowrap;
}

.mark:is(.probably_fit, .probably_wet) { border-style: dashed; background: var(--tint); color: var(--tone) }
.mark.unknown { border-color: transparent; background: var(--tint); color: var(--tone) }

.sample-notice {
  display: flex; flex-wrap: wrap; gap: 0 .5rem; align-items: baseline; padding: .375rem .75rem;
  border-radius: var(--radius); background: var(--muted); font-size: .8125rem;
  max-width: none; margin-block: -.75rem 1.25rem;
}

/* The board */
.acre-bar { display: grid; gap: .5rem; margin-inline: 0; padding-bottom: .5rem }
.acre-bar strong { font: 700 1.5rem var(--font-heading) }
.acre-bar div { display: flex; gap: 2px; height: 1rem; border-radius: .5rem; overflow: hidden }
.acre-bar span { flex-basis: 0; background: var(--tone) }
.acre-bar :is(.probably_fit, .probably_wet) {
  background: repeating-linear-gradient(120deg, var(--tone) 0 3px, var(--tint) 3px 7px);
}
.acre-bar .unknown { background: color-mix(in srgb, var(--tone) 25%, var(--tint)) }

.eyebrow { display: flex; align-items: center; gap: .375rem; color: var(--muted-foreground); font-size: .75rem; font-weight: 650; letter-spacing: .06em; text-transform: uppercase }
.next-visit { --gap: .75rem; align-content: start; border-color: var(--primary) }
.next-visit hgroup { flex: 1 1 20rem }
.next-visit h2 { font-size: 1.5rem }
.outcomes { display: grid; grid-template-columns: repeat(auto-fit, minmax(13rem, 1fr)); gap: .5rem; margin: 0 }
.outcomes div { padding: .5rem .75rem; border-radius: var(--radius); background: var(--tint) }
.outcomes dt { color: var(--tone); font-weight: 650 }
.outcomes dd { margin: 0 }

.crew-panel { --gap: .25rem; align-content: start }
.crews > li { flex-wrap: wrap; row-gap: .375rem }
.crews > li > div { flex: 1 1 13rem }
.crews small { white-space: normal }
.crew-warning { display: flex; align-items: center; gap: .75rem }
.crew-warning p { flex: 1; max-width: none; font-weight: 600 }

.board-filters input { flex: 1 1 8rem; width: auto; max-width: 18rem }
.lanes { display: grid; gap: .5rem }
.lane { display: grid; gap: 0 .75rem; padding: .625rem; border-radius: var(--radius); background: var(--tint) }
.lane:is(.probably_fit, .probably_wet) { background: color-mix(in srgb, var(--tint) 55%, transparent) }
.lane header {
  display: flex; justify-content: space-between; align-items: baseline; padding: .125rem .25rem;
  color: var(--tone);
}
.lane h2 { font-size: 1.125rem }
.lane ul {
  display: grid; grid-template-columns: repeat(auto-fill, minmax(min(11rem, 47%), 1fr)); gap: .5rem;
  margin: 0; padding: 0; list-style: none;
}
@media (width < 48rem) { .lane ul:has(li) { margin-top: .5rem } }
@media (width >= 48rem) {
  .lane { grid-template-columns: 9.5rem 1fr }
  .lane header { flex-direction: column; justify-content: start }
}

.field-card {
  display: flex; flex-direction: column; align-items: start; gap: .125rem; margin: 0; padding: .625rem .75rem;
  border: 1.5px solid var(--tone); border-radius: var(--radius); background: var(--card); overflow-wrap: anywhere;
}
:is(.probably_fit, .probably_wet) .field-card { border-style: dashed }
.unknown .field-card { border-color: var(--border) }
.field-card > a { color: inherit; font-weight: 650; text-decoration: none }
.field-card > a:hover { text-decoration: underline }
.field-card :is(.reason, .missed, q) { margin: 0; font-size: .8125rem; line-height: 1.35 }
.field-card .reason { color: var(--tone) }
.field-card q { color: var(--muted-foreground); font-style: italic }
.field-card .badge { max-width: 100%; margin-top: .25rem; white-space: normal }
.field-card .row { margin-top: auto; padding-top: .375rem }

/* Forms */
.pair { display: grid; grid-template-columns: 1fr 1fr; gap: 1rem; align-items: start }
.short-form { max-width: 28rem }

.conditions { display: grid; grid-template-columns: 1fr 1fr; gap: .75rem }
.conditions label {
  position: relative; display: grid; grid-template-columns: 1fr; justify-items: center; gap: .5rem;
  padding: 1.25rem .5rem; border: 2px solid var(--border); border-radius: var(--radius);
  color: var(--tone); font-weight: 600; text-align: center; cursor: pointer;
}
.conditions label:has(:checked) { border-color: var(--tone); background: var(--tint) }
.conditions input { position: absolute; inset: .625rem auto auto .625rem; margin: 0 }
.conditions svg { width: 2rem; height: 2rem }
.conditions .field-error { grid-column: 1 / -1 }

.where { min-width: 0 }
.where input[type=search] { flex: 1 1 6rem; width: auto; min-width: 0 }
.where label { margin: 0; padding-block: .625rem; overflow-wrap: anywhere }
.area-ticks { display: grid; grid-template-columns: 1fr 1fr; gap: .375rem }
.area-ticks:not(:has(label)) { display: none }
.area-ticks label { padding-inline: .625rem; border: 1px solid var(--border); border-radius: var(--radius) }
.field-ticks {
  display: grid; grid-template-columns: 1fr 1fr; column-gap: .5rem; max-height: min(16rem, 30dvh); overflow: auto;
  padding: 0 .625rem; border: 1px solid var(--border); border-radius: var(--radius);
}
.area-ticks small { white-space: nowrap }
.field-ticks p { grid-column: 1 / -1; margin: .5rem 0 .125rem }
form:has(.field-ticks) footer {
  position: sticky; bottom: -1.5rem; margin-bottom: -.75rem; padding-block: .75rem; background: var(--popover);
}

/* The drying order */
.place { display: block; width: 100%; height: .875rem; border-radius: .25rem; background: var(--muted) }
.place rect { fill: var(--tone) }
.place:is(.probably_fit, .probably_wet, .unknown) rect { opacity: .5 }

/* Rains */
.coverage { display: inline-block; font-weight: 400 }

/* One field */
.field-status .mark { font-size: 1rem }
:is(.history, .comparisons) small { white-space: normal }
:is(.history, .comparisons) h3 { color: var(--muted-foreground); font: 600 .8125rem var(--font-sans) }
.history .mark { min-width: 4.5rem }
.before-rain .mark { border-color: transparent; background: var(--tint); color: var(--tone) }
:is(.withdrawn, .spoiled) .mark { opacity: .6; text-decoration: line-through }

/* Signing in */
.welcome {
  display: flex; flex-wrap: wrap; gap: 2rem 4rem; min-height: 100dvh; padding: 2rem;
  place-content: center; align-items: center;
  background: repeating-linear-gradient(100deg, transparent 0 46px, color-mix(in srgb, var(--primary) 7%, transparent) 46px 92px);
}
.welcome hgroup { display: grid; gap: .75rem; max-width: 26rem }
.welcome hgroup svg { width: 3.5rem; height: 3.5rem; color: var(--primary-text) }
.welcome h1 { font-size: 2.5rem; line-height: 1.1 }
.welcome hgroup p { font-size: 1.125rem }
.sign-in { width: 100%; max-width: 24rem }
.signed-out { visibility: hidden }
.sign-in-again { width: 26rem; border: 0; background: none; box-shadow: none }
.sign-in-again[open] { display: grid; gap: 1rem }
.sign-in-again > .row { order: -1 }
.sign-in-again::backdrop { background: var(--background) }
fieldset[name=code] { display: contents }
