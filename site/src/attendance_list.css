/* Two names may differ only at the end. */
.roll :global(.name) { white-space: normal; overflow-wrap: anywhere }
.roll :global(.email) { margin-bottom: 0.25rem }
