.stars { color: #ffffff38; white-space: nowrap }
.earned { color: var(--marigold) }
