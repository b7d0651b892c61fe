# Notes

## Open questions about the spec
- Are the last word of one line and the first of the next a "neighboring pair"? Taken as no: links apply inside a line.
- Must lines with different rhyme labels avoid rhyming? Taken as no: the package tries to give each label a key of its own, but never refuses a verse for that.
- Are two pronunciations of one spelling "different words"? Taken as no: they never rhyme with each other.

## Rules that must always hold
1. Every line has exactly the syllables and stresses that I asked for.
2. Every word is one of mine, and follows the word before it by one of my links.
3. My fixed words stand where I put them.
4. Lines that should rhyme end in different words with the same rhyme key.
5. If a verse can be written, I get one, whatever the random numbers are.
6. If it can't, I'm told which line is at fault, and get nothing fudged.
7. Redoing a line changes that line and no other, and all of the above still holds.
