@import "stet/look";

@palette { color: #0b6fa4; gray: cool }

/* The frame */
.account { justify-content: space-between }
.account a { color: inherit; text-decoration: none; flex-wrap: nowrap; min-width: 0 }
.account small { display: block; color: var(--muted-foreground) }

/* Forms */
.form-width { max-width: 28rem }
.field-row { display: grid; grid-template-columns: repeat(auto-fit, minmax(9rem, 1fr)); gap: 1rem }

/* Signing in */
.welcome {
  display: grid;
  grid-template-columns: repeat(auto-fit, minmax(min(20rem, 100%), 1fr));
  gap: 3rem;
  align-items: center;
  align-content: center;
  max-width: 60rem;
  min-height: 100dvh;
  margin-inline: auto;
  padding: 1.5rem;
}
.welcome h1 { font-size: 2.5rem; line-height: 1.1 }
.welcome .muted { font-size: 1.1rem }
.sign-in { width: 100%; max-width: 24rem; margin-inline: auto }
.signed-out { visibility: hidden }
.sign-in-again { width: 26rem; border: 0; background: none; box-shadow: none }
.sign-in-again[open] { display: grid; gap: 1rem }
.sign-in-again > .row { order: -1 }
.sign-in-again::backdrop { background: var(--background) }
fieldset[name=code] { display: contents }
