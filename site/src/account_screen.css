/* It's as wide as the form below it. */
.given-name { max-width: 32rem; overflow-wrap: anywhere }
