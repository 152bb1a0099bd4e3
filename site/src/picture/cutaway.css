.cutaway {
  --zenith: #6f8a9c;
  --horizon: #c3cfcf;
  --cloud: #5d7687;
  --dusk: 12%;
  --window: #b5cbd6;
  display: block;
  width: 100%;
  border-radius: var(--radius);
  user-select: none;
}

.by-night { --zenith: #111a2e; --horizon: #2c3c56; --cloud: #26324a; --dusk: 68%; --window: #22304b }
.by-dawn { --zenith: #86a9c6; --horizon: #fbd7a4; --cloud: #f4e2d2; --dusk: 0%; --window: #fde9c0 }

/* Each drawing has an outline that takes this color. */
.pickable { outline: none; cursor: pointer; -webkit-tap-highlight-color: transparent }
.pickable:focus-visible { --highlight: #fff6dc }
/* A tap leaves the hover wherever the browser moved it to, which may not be what was picked. */
@media (hover: hover) {
  .pickable:hover { --highlight: #fff6dc }
}
.pickable[aria-pressed="true"] { --highlight: #ffc53d }
.pickable[aria-disabled="true"] { --highlight: transparent; cursor: default; opacity: 1 }
