/* This lifts them above a link that covers their row. */
.attendance { position: relative; flex: none }

.is-absent[aria-pressed=true] { background: var(--destructive); color: var(--background) }
.is-excused[aria-pressed=true] { background: var(--chalk-yellow); color: var(--slate) }
