@import "stet/look";

@palette { color: #f2b84b }

:root {
  --font-heading: Georgia, "Liberation Serif", serif;
  --radius: 10px;
  --night: #11162a;
  --cream: #f7ecd4;
  --gold: #f6c560;
}

body { margin: 0; background: var(--night) }

.cafe {
  display: grid;
  grid-template: auto minmax(0, 1fr) auto / minmax(0, 1fr);
  height: 100dvh;
  padding: 0;
  background: var(--night);
  color: var(--cream);
}

.cafe > header { display: flex; align-items: center; gap: 0.5rem; padding: 0.5rem 1.25rem }
h1 { margin: 0; font-size: 1.35rem; font-style: italic; color: var(--gold); white-space: nowrap }

.stage { position: relative; overflow: hidden }
canvas { position: absolute; inset: 0; width: 100%; height: 100% }
