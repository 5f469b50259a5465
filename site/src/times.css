.together { display: inline-block }
.one-line { white-space: nowrap }
