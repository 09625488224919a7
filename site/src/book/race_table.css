/* data_table draws a row's link as plain text. */
.row-link { color: var(--primary-text); text-decoration: underline 1px }
