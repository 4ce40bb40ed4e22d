@import "stet/look";

@palette { color: #f5b83d; gray: neutral }

:root {
  --font-size: 14px;
  --font-heading: "Iowan Old Style", "Palatino Linotype", Palatino, Georgia, serif;
  --night: #150c22;
  --panel: #1d1230;
  --raised: #2b1c44;
  --line: #3d2c5a;
  --gold: #f5c451;
  --bald: #5dfdff;
}

/* The look's grays give way to the purples of a night parade. */
@media screen {
  :root {
    --background: var(--night);
    --card: var(--panel);
    --popover: var(--raised);
    --muted: var(--raised);
    --secondary: var(--raised);
    --accent: var(--line);
    --border: var(--line);
    --input: #8d7dab;
    --muted-foreground: #bdb0d4;
  }
}

.app { display: flex; flex-direction: column; height: 100dvh; background: var(--night); }
.lost { max-width: none; margin: 0.5rem 1rem; }

.workbench {
  display: grid;
  flex: 1;
  grid-template: minmax(0, 1fr) / 22rem minmax(0, 1fr) 16.5rem;
  min-height: 0;
}

.editor { display: flex; flex-direction: column; min-height: 0; background: var(--panel); }
.editor header { display: flex; align-items: center; }
.editor h2 { margin: 0 auto 0 0; font-size: 1.1rem; }
.editor [role="tablist"] { flex: none; padding: 0.3rem 1rem 0; }

.editor [role="tabpanel"] {
  display: grid;
  grid-template-columns: minmax(0, 1fr);
  align-content: start;
  gap: 1rem;
  margin: 0;
  padding: 1rem;
  overflow-y: auto;
}

.hint { margin: 0; color: var(--muted-foreground); font-size: 0.8rem; }
.refusal { margin: 0; color: var(--destructive); font-size: 0.85rem; }

.stage {
  display: flex;
  flex-direction: column;
  min-width: 0;
  min-height: 0;
  background: radial-gradient(ellipse 70% 60% at 50% 45%, #43226b, transparent), var(--night);
}

.stage [role="tablist"] { flex: none; flex-wrap: wrap; row-gap: 0; justify-content: safe center; padding: 0.3rem 1rem 0; }
.stage [role="tabpanel"] { display: flex; flex: 1; flex-direction: column; gap: 0; min-height: 0; margin: 0; padding: 0; overflow-y: auto; }

.stage-bar {
  display: flex;
  flex-wrap: wrap;
  align-items: center;
  justify-content: center;
  gap: 0.5rem 1rem;
  padding: 0.6rem 1rem;
  text-align: center;
}

/* Only this file knows a sideways phone. A view adapts to one through the variables that are set
   below, or the class not-sideways. */

/* On a tablet, the checks go under the stage, and are packed to leave it room. */
@media screen and (width <= 70rem) {
  .workbench {
    --checks-height: 38dvh;
    --figure-columns: 2;
    --figure-spacing: 0.25rem;
    grid-template: minmax(0, 1fr) auto / 22rem minmax(0, 1fr);
  }

  .editor { grid-row: span 2; }
}

/* A phone is narrow, or a little wider and low. It has one column that scrolls. */
@media screen and (width <= 50rem), screen and (width <= 60rem) and (height <= 30rem) {
  .app { height: auto; min-height: 100dvh; }

  .workbench {
    --checks-height: initial;
    --figure-columns: initial;
    --figure-spacing: initial;
    display: flex;
    flex-direction: column;
  }

  .stage { order: -1; min-height: 60svh; }
  .stage [role="tablist"] { gap: 0 1.1rem; padding-inline: 0.6rem; }
  .stage [role="tab"] { font-size: 0.8rem; }

  /* Upright, the dancer stays in view above the controls. */
  @media (orientation: portrait) {
    .stage:has(.turntable) { position: sticky; top: 0; z-index: 2; min-height: 48svh; }
    html:has(.turntable) { scroll-padding-top: 50svh; }
  }

  /* Sideways, a picture has a row to itself, and the height that's left between the tabs and its
     own buttons. The look's narrow-only and wide-only would take this for a wide screen. */
  @media (width > 35rem) and (height <= 30rem) {
    .stage {
      --picture-height: max(200px, 100svh - 8rem);
      --picture-row: 100%;
      --tall-picture-width: 22rem;
    }

    .stage-bar .narrow-only { display: inline-flex; }
    .not-sideways { display: none; }
  }
}

@media print {
  @page { margin: 14mm; }
  .editor, .stage-bar, .screen-only, .stage [role="tablist"] { display: none !important; }

  .app, .workbench, .stage, .stage [role="tabpanel"] {
    display: block;
    height: auto;
    overflow: visible;
    background: none;
  }

  /* This lets the running head repeat. */
  .app { display: table; width: 100%; table-layout: fixed; }

  /* A picture has no height of its own, and has to fit on one page under that head. */
  .stage [role="tabpanel"]:not(:has(.paper)) { display: flex; min-height: min(22cm, 100vh - 7rem); }
}
