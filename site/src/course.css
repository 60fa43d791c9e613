/* In a box of its own, a name that runs from right to left can't change places with what's round it.
   A <bdi> isn't enough, since a hidden mark in the name can end that early. */
.marker-name { display: inline-block; max-width: 100% }
