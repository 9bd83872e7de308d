@import "stet/look";

@palette { color: #17655a; gray: warm }

:root {
  --font-heading: "Iowan Old Style", Charter, "Bitstream Charter", Georgia, serif;
  --gutter: clamp(1rem, 2.5vw, 2rem);
  --promise: light-dark(#6741b8, #c0a9f7);
  --promise-soft: light-dark(#ece5fc, #372b55);
  --net: light-dark(#1f62a8, #92c2f5);
  --net-soft: light-dark(#e0edfb, #1e3650);
  --discount: light-dark(#17655a, #7fd4c2);
  --discount-soft: light-dark(#dcf1eb, #193d37);
}

:root:has(:modal) { overflow: hidden }

/* Each kind of agreement has the same color wherever it's drawn. */
.mark { --tone: var(--muted-foreground); --tone-soft: var(--secondary) }
[data-kind="promise"] { --tone: var(--promise); --tone-soft: var(--promise-soft) }
[data-kind="net"] { --tone: var(--net); --tone-soft: var(--net-soft) }
[data-kind="discount"] { --tone: var(--discount); --tone-soft: var(--discount-soft) }

/* The frame */
.shell > header { padding-inline: 1rem }
.shell > main { padding: 0 }
.brand { font: 700 1.25rem var(--font-heading); color: var(--primary-text) }
.tools { --gap: .25rem; flex: none; flex-wrap: nowrap }
.backups button { width: 100% }
.stats { grid-template-columns: repeat(auto-fit, minmax(6.25rem, 1fr)); column-gap: clamp(.75rem, 2vw, 2rem) }
.banner { margin: 0; padding: .5rem var(--gutter); background: var(--warning-soft); text-align: center }
.banner.welcome { background: var(--discount-soft) }

.screen, .with-sidebar > article {
  display: grid;
  grid-template-columns: minmax(0, 1fr);
  align-content: start;
  gap: 1.1rem;
  width: 100%;
  max-width: 80rem;
  margin-inline: auto;
  padding: 1.5rem var(--gutter) 3rem;
}

.heading { display: flex; flex-wrap: wrap; align-items: center; gap: .5rem }
.heading > :first-child { flex: 1 1 16rem }
h1 { font-size: 1.85rem; letter-spacing: -.01em }

.with-sidebar { display: grid; grid-template-columns: 17.25rem minmax(0, 1fr); min-height: calc(100dvh - var(--look-bars)) }
.with-sidebar > aside { display: flex; flex-direction: column; gap: .9rem; padding: 1.5rem 1rem; background: var(--sidebar); border-inline-end: 1px solid var(--border) }
aside > .row { flex-wrap: nowrap }
aside > .row input { flex: 1; min-width: 0 }
aside > label { margin-top: .5rem; padding-top: 1rem; border-top: 1px solid var(--border) }
aside section > h2 { display: flex; align-items: center; justify-content: space-between; min-height: 1.75rem; padding-inline-start: .6rem; font: 600 .72rem var(--font-sans); letter-spacing: .06em; text-transform: uppercase; color: var(--muted-foreground) }
aside section :is(a, small) { display: flex; align-items: center; justify-content: space-between; gap: .5rem; padding: .36rem .6rem; border-radius: var(--radius); overflow-wrap: anywhere }
aside section a { color: inherit; text-decoration: none }
aside section a:hover { background: var(--secondary) }
aside section a[aria-current] { background: var(--selected); color: var(--primary-text); font-weight: 600 }
.applied small { color: inherit }
.applied :is(p, button) { margin: 0 .6rem .6rem; font-size: .8rem }
.own-view { --gap: 0; flex-wrap: nowrap }
.own-view a { flex: 1 }
.importing > * { margin-block: 0 }

/* Small parts */
label.inline { display: flex; align-items: center; gap: .5rem; white-space: nowrap }
input.short { width: 6rem }
.two-lines { display: inline-grid; line-height: 1.3; vertical-align: middle }
.two-lines small { color: var(--muted-foreground); font-weight: 400 }
.source { display: inline-flex; align-items: center; gap: .6rem; vertical-align: middle }
.mark { display: inline-grid; place-items: center; flex: none; width: 1.6rem; height: 1.6rem; border-radius: .45rem; color: var(--tone); background: var(--tone-soft) }
.mark svg { width: .9rem; height: .9rem }
.margin, .margin > span { display: inline-flex; align-items: center; gap: .3rem }
.margin.thin { color: var(--destructive); font-weight: 600 }

/* Editors */
dialog.editor { width: min(35rem, 100vw - 1.5rem); max-width: none }
.editor .delete { margin-inline-end: auto }
.pair { display: grid; grid-template-columns: repeat(auto-fit, minmax(12rem, 1fr)); gap: 1rem; align-items: start }
.pair input { width: 100% }
.tight { --gap: .4rem }
.tiers { display: grid; grid-template-columns: 1fr 1fr auto; gap: .4rem .75rem; font-weight: 500 }
.tiers input { width: 100%; min-width: 0; font-weight: 400 }
.tiers .link { grid-column: 1 / -1; justify-self: start }

/* The top bar sheds its trimmings as the window narrows. */
@media (max-width: 73rem) {
  .brand span, .tools label span { display: none }
}

@media (48rem < width < 63rem) {
  .shell > header nav svg { display: none }
}

@media (48rem < width < 54rem) {
  .shell > header { column-gap: .5rem }
  .shell > header nav a { padding-inline: .3rem }
}

/* A phone shows either the sidebar or what was opened from it. */
@media screen and (max-width: 48rem) {
  .with-sidebar { display: block }
  .with-sidebar.has-open > aside, .with-sidebar:not(.has-open, .shows-both) > article { display: none }
}

@media print {
  .with-sidebar { display: block }
  .with-sidebar > aside { display: none }
}
