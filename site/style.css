@import "stet/look";

@palette { color: #d9813f; gray: warm }

#bank { width: 960px; aspect-ratio: 4 / 3 }
