/* The cards go one under another unless each has room for a report and its buttons. */
.columns { --column-width: 20rem }
