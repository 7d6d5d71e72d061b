@import "stet/look";

@palette { color: #b4571c; gray: warm; buttons: ink }

:root {
  --font-size: 14px;
  --font-heading: "Iowan Old Style", "Palatino Linotype", Charter, Georgia, serif;
  --radius: 8px;
  --gutter: max(clamp(0.75rem, 2vw, 1.75rem), (100vw - 110rem) / 2);

  --sand: light-dark(#f4ecdd, #12121f);
  --paper: light-dark(#fffdf8, #1c1c2e);
  --rule: light-dark(#e7dcc7, #31314a);
}

body { background: var(--sand); }
