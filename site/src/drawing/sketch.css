path { fill: none; stroke-linecap: round; stroke-linejoin: round; }
.piece { fill: #f3e7cb; stroke: #7d6a48; stroke-width: 1.3; }
.seams { stroke: #8d7a56; stroke-dasharray: 4 4; }
.detail { stroke: #7d6a48; stroke-width: 2; }
.detail[data-feature="cuff_buttons"] { stroke-width: 6; }
.detail[data-feature="buttonholes"] { stroke-width: 3; }

.thumbnail { width: 100%; height: 4rem; }
.thumbnail .piece { stroke-width: 5; }
.thumbnail .seams { stroke-width: 3; stroke-dasharray: none; }
