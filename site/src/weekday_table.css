.figures { display: grid }
