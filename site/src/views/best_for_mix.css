#best { display: grid; gap: .6rem; margin-top: .6rem; outline: none }
h3 { margin: 0; font-size: .95rem }
p { margin: 0 }

/* It's about as tall as an offer, so that what is below it stays still. */
.searching { min-height: 15.5rem }
