/* The button may be on a card, whose layout isn't meant for the dialog beside it. */
.apart { display: contents; text-align: start }
