.player-name { display: inline-flex; max-width: 100%; vertical-align: top }
.start { overflow: hidden; text-overflow: ellipsis; white-space: nowrap }
.end-number { flex: none; white-space: pre }
