/* It keeps an offer's height while it searches, so that what is below it stays still. */
#best { display: grid; gap: .6rem; align-content: start; min-height: 18.5rem; margin-top: .6rem; outline: none }
h3 { margin: 0; font-size: .95rem }
p { margin: 0 }
