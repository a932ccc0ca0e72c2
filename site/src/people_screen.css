/* Buttons go on the next line before an email address is split. */
.list > li > div { min-width: min(16rem, 100%) }
