@import "stet/look";

@palette { color: #0e6b7d; gray: warm }

:root { --font-heading: "Iowan Old Style", Charter, Georgia, "DejaVu Serif", serif }

/* The frame */
.brand { display: inline-flex; align-items: center; gap: 0.5rem; font: 600 1.1rem var(--font-heading); color: var(--foreground); text-decoration: none }
.brand svg { color: var(--primary-text) }
.account { justify-content: space-between }
.account a { color: var(--muted-foreground); text-decoration: none }
.narrow-form { max-width: 28rem }
.title { font-weight: 600 }

/* Signing in */
.welcome { display: grid; grid-template-columns: repeat(auto-fit, minmax(min(20rem, 100%), 1fr)); gap: 2.5rem 4rem; align-content: center; align-items: center; min-height: 100dvh; max-width: 60rem; margin-inline: auto; padding: 1.5rem }
.welcome h1 { font-size: clamp(2rem, 5vw, 3.2rem); line-height: 1.1 }
.welcome h1 + p { font-size: 1.15rem; color: var(--muted-foreground) }
.sign-in { width: 100%; max-width: 24rem; margin-inline: auto }
.signed-out { visibility: hidden }
.sign-in-again { width: 26rem; border: 0; background: none; box-shadow: none }
.sign-in-again[open] { display: grid; gap: 1rem }
.sign-in-again > .row { order: -1 }
.sign-in-again::backdrop { background: var(--background) }
fieldset[name=code] { display: contents }

/* Forms */
.form-dialog { width: 36rem }
.form-dialog > h2 { margin-block-end: 1rem }
.fields { display: grid; grid-template-columns: repeat(auto-fit, minmax(min(13rem, 100%), 1fr)); gap: 1rem }
.prose { max-width: 44rem; white-space: pre-line; overflow-wrap: anywhere }
.donor-field { display: grid; grid-template-columns: 1fr auto; gap: 0.5rem; align-items: start }
.donor-field > button { margin-block-start: 1.6rem }
