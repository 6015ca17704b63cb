@import "stet/look";

/* Ink and one spot color on cream paper, as in a printed directory. */
@palette { color: #8a3324; gray: warm; buttons: ink }

:root {
  --radius: 3px;
  --font-size: 15px;
  --font-heading: "Iowan Old Style", "Palatino Linotype", Palatino, Charter, Georgia, "Liberation Serif", serif;
  --background: light-dark(#faf6ec, #191614);
  --card: light-dark(#fffdf7, #211d1a);
  --popover: light-dark(#fffdf7, #211d1a);
  --secondary: light-dark(#efe8d8, #332d28);
  --muted: light-dark(#f1eadb, #2a2521);
  --accent: light-dark(#efe8d8, #332d28);
  --border: light-dark(#e0d7c4, #38322c);
}

h1, h2, h3, p { margin: 0 }
h1, h2, h3 { font-family: var(--font-heading); font-weight: 400; letter-spacing: 0 }
h1 { font-size: clamp(1.75rem, 5vw, 2.4rem); line-height: 1.15 }
h2 { font-size: 1.4rem }
h3 { font-size: 1.3rem }
main { overflow-wrap: break-word }
main.flow > * + :not(dialog) { margin-top: 1.25rem }
dialog:has(.side-by-side) { width: 34rem }

.shell > header { background: var(--background); border-bottom: 3px double var(--input) }
.brand { font: italic 1.3rem var(--font-heading); white-space: nowrap }
.account-links { --gap: 0; flex-wrap: nowrap }
.kicker { max-width: none; color: var(--primary-text); font-size: .75rem; letter-spacing: .16em; text-transform: uppercase }
.reading { max-width: 56rem }
main.narrow { max-width: 42rem }
main.narrow > form { max-width: none }
hgroup > p { margin-top: .35rem }
.badge { background: var(--secondary) }
.prose { font: 1.08rem / 1.4 var(--font-heading) }
.side-by-side { display: grid; grid-template-columns: repeat(auto-fit, minmax(8rem, 1fr)); gap: .75rem }
.name { font: 1.12rem var(--font-heading) }
.all-clear { padding-block: 1rem; color: var(--muted-foreground); font: italic 1.1rem var(--font-heading) }
.hint { display: block; margin-top: .3rem; color: var(--muted-foreground) }

.with-aside { display: grid; grid-template-columns: minmax(0, 1fr); gap: 2.5rem; align-items: start }
@media (width > 56rem) { .with-aside { grid-template-columns: minmax(0, 1fr) 24rem } }
.sections { display: grid; grid-template-columns: minmax(0, 1fr); gap: 1.75rem }
.sections > section { margin: 0; padding: 0; border: 0 }
.sections > section > h2 { margin: 0; padding-bottom: .3rem; border-bottom: 1px solid var(--foreground); color: var(--primary-text); font-size: 1.25rem; font-variant: small-caps; letter-spacing: .05em }
.month-picker h2 { white-space: nowrap }
.month-picker { display: flex; gap: .5rem; align-items: center; justify-content: space-between }
.hours-left { color: var(--muted-foreground); font: 1.15rem var(--font-heading) }
.hours-left b { color: var(--foreground); font-size: 2rem; font-weight: 400 }

.title-page { display: grid; gap: 2rem; max-width: 34rem; margin-inline: auto; padding: 9vh 1rem 2rem }
.title-page > header { display: grid; gap: .75rem; padding-block: 2rem; border-block: 3px double var(--input); text-align: center }
.title-page h1 { font-size: 1.5rem }
.book-title { font: italic clamp(2.2rem, 9vw, 3.4rem) / 1.1 var(--font-heading) }
.blurb { color: var(--muted-foreground); font: 1.1rem / 1.45 var(--font-heading) }

.sign-in { width: 100%; max-width: 24rem; margin-inline: auto }
.signed-out { visibility: hidden }
.sign-in-again { width: 26rem; border: 0; background: none; box-shadow: none }
.sign-in-again[open] { display: grid; gap: 1rem }
.sign-in-again > .row { order: -1 }
.sign-in-again::backdrop { background: var(--background) }
fieldset[name=code] { display: contents }
