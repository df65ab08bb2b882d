/* Its width comes from what it's in, and never from the name. */
.account { contain: inline-size; flex: 1; padding-block: 0.25em }
.name { overflow: hidden; text-overflow: ellipsis; white-space: nowrap }
.address { color: var(--primary-text); font: 0.85em/1.4 ui-monospace, monospace; white-space: normal; overflow-wrap: anywhere }
