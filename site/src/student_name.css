/* Two namesakes' addresses may differ only at the end. */
.email { white-space: normal; overflow-wrap: anywhere }
