article { border-inline-start: 6px solid var(--kind); overflow-wrap: anywhere }
.notes { white-space: pre-wrap }
