@import "stet/look";

@palette { color: #ff3d96 }
