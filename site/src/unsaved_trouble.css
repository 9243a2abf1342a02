.alert { scroll-margin-top: 5rem }
.stack { --gap: 0.5rem }
.typed { white-space: pre-line }
