.total { font-weight: 700; }
.pans { white-space: pre; }
