@import "stet/look";

@palette { color: #e5b13a }

main { height: 100dvh; }
.stage { display: block; width: 100%; height: 100%; touch-action: none; }
