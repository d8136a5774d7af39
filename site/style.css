@import "stet/look";

@palette { color: #ffb254; gray: cool }

.scene { position: fixed; inset: 0; width: 100%; height: 100% }
