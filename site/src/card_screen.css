.note > div { padding-inline-start: 0.75rem; border-inline-start: 3px solid var(--border) }
.note p { font-style: italic; white-space: pre-wrap; overflow-wrap: anywhere }
