@import "stet/look";

@palette { color: #9c2b1b; gray: warm }

:root {
  --font-heading: "Iowan Old Style", "Palatino Linotype", Palatino, Georgia, "Liberation Serif", serif;
  --background: light-dark(#f6efe0, #1b1714);
  --card: light-dark(#fffcf4, #26211d);
  --border: light-dark(#e2d6bd, #3d352e);

  /* The map is printed in these inks, whether the page is light or dark. */
  --ink: #2b211b;
  --paper: #fffaf0;
  --livery: #b3301c;
  --level: #ffc93c;
  --ruling: #d81b9a;
  --probe: #1f66e5;
  --wagon: #d9954a;
}

/* Each kind of work has one color, wherever it's shown. */
.cutting { --work: #cf4520 }
.embankment { --work: #12877a }
.tunnel { --work: #6d3fa0 }
.viaduct { --work: #2f74d0 }
.rails { --work: var(--foreground) }

.vicuna { --paint: #c8351f }
.puma { --paint: #23804c }
.condor { --paint: #2a5db0 }
