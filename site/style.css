@import "stet/look";

@palette { color: #f5b83d; gray: neutral }

:root {
  --font-size: 14px;
  --font-heading: "Iowan Old Style", "Palatino Linotype", Palatino, Georgia, serif;
  --night: #150c22;
  --panel: #1d1230;
  --raised: #2b1c44;
  --line: #3d2c5a;
  --gold: #f5c451;
  --bald: #5dfdff;
}

/* The look's grays give way to the purples of a night parade. */
@media screen {
  :root {
    --background: var(--night);
    --card: var(--panel);
    --popover: var(--raised);
    --muted: var(--raised);
    --secondary: var(--raised);
    --accent: var(--line);
    --border: var(--line);
    --input: #8d7dab;
    --muted-foreground: #bdb0d4;
  }
}

.app { display: flex; flex-direction: column; height: 100dvh; background: var(--night); }

.top-bar {
  display: flex;
  align-items: center;
  gap: 0.4rem;
  padding: 0.55rem 1rem;
  border-bottom: 1px solid var(--line);
}

.top-bar h1 {
  display: flex;
  align-items: center;
  gap: 0.5rem;
  margin: 0 1rem 0 0;
  color: var(--gold);
  font-size: 1.3rem;
  white-space: nowrap;
}

.workbench { display: flex; flex: 1; min-height: 0; }
.stage { display: flex; flex: 1; flex-direction: column; min-width: 0; min-height: 0; }
