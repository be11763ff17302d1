.tools { display: flex; margin-inline-start: auto }

.tools > button { padding-inline: 0.6rem }
