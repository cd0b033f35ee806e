@import "stet/look";

@palette { color: #e9b949 }

.sky canvas { width: 600px }
