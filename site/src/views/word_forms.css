textarea { min-height: 10rem; max-height: 45vh }
.remove { margin-inline-end: auto }
