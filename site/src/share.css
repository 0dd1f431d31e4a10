.share { width: 32rem }
h2 { overflow-wrap: anywhere }
textarea { width: 100%; font-size: 0.85rem; word-break: break-all; resize: none }
