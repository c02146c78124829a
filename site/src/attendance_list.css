/* Two names, or two namesakes' addresses, may differ only at the end. */
.name, .email { white-space: normal; overflow-wrap: anywhere }
.email { margin-bottom: 0.25rem }
