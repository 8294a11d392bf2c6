.stars { color: rgb(140 135 115 / 0.35); letter-spacing: 0.06em; white-space: nowrap }
.earned { color: #e0a316 }
