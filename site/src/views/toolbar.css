.toolbar { --gap: 0.1rem }
.tool { color: inherit }
.tool:hover { background: rgb(255 255 255 / 14%) }
.tool:focus-visible { outline-color: currentColor }
