p { margin: 0 0 0.7rem }
.address { word-break: break-all; color: var(--gold); -webkit-user-select: all; user-select: all }
