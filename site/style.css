@import "stet/look";

/* Prussian blue on warm paper, which leaves red, amber and green to say how a field stands. */
@palette { color: #24507a; gray: warm }

:root {
  --font-heading: "Iowan Old Style", "Palatino Linotype", Palatino, Charter, Georgia, serif;
  --radius: 6px;
}

h1 { font-size: 1.9rem; font-weight: 600 }
h2 { font-size: 1.2rem; font-weight: 600 }

/* The frame */
.brand { font-family: var(--font-heading); line-height: 1.15; white-space: normal }
.account { flex-wrap: nowrap }
.account > a { display: flex; align-items: center; gap: .6rem; min-width: 0; color: inherit; text-decoration: none }
.account small { display: block; color: var(--muted-foreground); text-transform: capitalize }

/* Signing in */
.entrance { display: grid; grid-template-columns: repeat(auto-fit, minmax(min(100%, 24rem), 1fr)); min-height: 100dvh }
.entrance > header { display: grid; align-content: center; gap: 1rem; padding: 2.5rem 12%; color: #f6f1e7; background: #1b3a59 }
.entrance > header svg { width: 3rem; height: 3rem }
.entrance > header h1 { color: inherit; font-size: clamp(2rem, 4vw, 3.2rem); line-height: 1.1 }
.entrance > header p { max-width: 26rem; font-size: 1.1rem }
.entrance > main { place-self: center; width: min(100%, 27rem); padding: 1.5rem }
.sign-in { width: 100%; max-width: 24rem; margin-inline: auto }
.signed-out { visibility: hidden }
.sign-in-again { width: 26rem; border: 0; background: none; box-shadow: none }
.sign-in-again[open] { display: grid; gap: 1rem }
.sign-in-again > .row { order: -1 }
.sign-in-again::backdrop { background: var(--background) }
fieldset[name=code] { display: contents }

/* Forms */
dialog.roomy { width: 36rem }
.short-form { max-width: 26rem }
.pair { display: grid; grid-template-columns: repeat(auto-fit, minmax(12rem, 1fr)); gap: .75rem 1rem; align-items: start }
