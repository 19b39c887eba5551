svg { flex: none; width: 45px; height: 43px; border: 1px solid var(--border); border-top: 0; background: #eaf3fa; }
path { shape-rendering: crispEdges; }
.of-clay { fill: #d4906c; }
.of-loam { fill: #84603f; }
.of-sand { fill: #e9d3a0; }
.of-gravel { fill: #8f8d88; }
.of-terracotta { fill: #b8431c; }
circle { fill: #1f7fc0; }
