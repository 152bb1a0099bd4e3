/* Each drawing has an outline that takes this color. */
.pickable { outline: none; cursor: pointer; -webkit-tap-highlight-color: transparent }
.pickable:focus-visible { --highlight: #fff6dc }
/* A tap leaves the hover wherever the browser moved it to, which may not be what was picked. */
@media (hover: hover) {
  .pickable:hover { --highlight: #fff6dc }
}
.pickable[aria-pressed="true"] { --highlight: #ffc53d }
.pickable[aria-disabled="true"] { --highlight: transparent; cursor: default; opacity: 1 }
