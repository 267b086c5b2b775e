@import "stet/look";

@palette { color: #ff3d96 }

canvas { display: block; width: 100%; height: 100dvh }
