/* The numbers leave little room for a name or an address. */
.row-link, .email { white-space: normal; overflow-wrap: anywhere }
