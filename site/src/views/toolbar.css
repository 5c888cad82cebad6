.toolbar { --gap: 0.2rem }
.tool { color: inherit }
.tool:hover, .tool[aria-expanded="true"] { background: rgb(255 255 255 / 14%) }
.tool:focus-visible { outline-color: currentColor }
.outlined { border: 1px solid #bcd3c5 }
