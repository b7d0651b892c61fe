# Notes

## Open questions about the spec
- When a label chooses, can a line "end in only one word" because of its rhyme? Taken as no: only its form and wish count, both for making a word taken and for leaving a line aside. So if rhyme forces one of a label's lines onto a taken word, the label ignores taken words for all of its lines.
- Is a word one sound if it's listed both with a key and without? Taken as no: said with its key it has the key's sound, and said without one it has its own. So two labels can be made to end in it, to give the verse its most sounds.

## Rules that must always hold
1. Every line has exactly the syllables and stresses that I asked for.
2. Every word is one of mine, and follows the word before it by one of my links.
3. My fixed words stand where I put them.
4. Lines that should rhyme end in different words with the same rhyme key.
5. If a verse can be written, I get one, whatever the random numbers are.
6. If it can't, I'm told which line is at fault, and get nothing fudged.
7. Redoing a line changes how that line reads, changes no other, and all of the above still holds.
8. If a verse can be composed with a different rhyme for each label, I get such a verse, whatever the random numbers are. If it can't, I get as many different rhymes as there can be. An end word with no key counts as one rhyme. Keeping rhymes apart never costs me a verse.
9. A finished verse obeys rules 1 to 4. My kept lines are untouched, my typed lines read as typed, and each replaced line reads differently.
10. If any verse meets my wishes, I get one, with as many different rhymes as they allow, whatever the random numbers are. Otherwise I'm told which line is at fault, with a true reason.
11. A line with no label that's written for me has an end word of its own, whatever the random numbers are, unless the other lines leave too few. Then I still get my verse, by rules 5, 7 and 10.
12. A line with a label that's written or redone for me avoids other lines' end words, as README.md says, whatever the random numbers are. That never costs me a verse or a rhyme sound.
13. A verse that I save and read back is the same verse.

## Other rules
- Rhyme keys are compared exactly, as words are.
- White space means every Unicode space and line break, tabs, and the zero-width characters U+200B to U+200D, U+2060 and U+FEFF. A text is blank if it has nothing else.
- Only `LineForm(pattern, rhyme)` trims a label, or takes a blank one as none. One that's put straight into the field, as in `LineForm { meter, rhyme: "" }`, is a label just as it stands.
- Two pronunciations of one spelling never rhyme with each other.
- A word's text may have spaces in it, and still counts as one word. But a line isn't new just because the same text is divided into other words.
- A vocabulary is refused for a blank word or rhyme key, a word with no syllables, a link with an unknown word, or a weight that isn't finite and above 0.
- It's also refused for a word that begins or ends with white space, or has a tab, a carriage return or a line feed anywhere. The message shows all white space but a plain space as an escape, such as `\r`. A word with one of the faults above gets that error instead.
- A rhyme key is refused for stray white space by the same rule, and shown in the same way. Its word's other faults come first. Of several words at fault, the first is named.
- A link that's listed twice has the sum of its weights.
- Each word that can start a line is equally likely to. Having more pronunciations makes no word likelier, there or after a link.
- A fixed word has to scan and be linked like any other.
- Labels with fixed words choose their sounds first, then those with more lines, and then those that come earlier in the form. Each chooses among the sounds that keep rule 8, and of those it avoids the ones already taken if it can, and then taken words, whatever the weights say.
- A redone line with a label avoids other labels' sounds if it can. It takes one sooner than stay as it was, so `redo` can leave a verse with fewer sounds.
- A line that's alone with its label may end in a word with no key. A line with no label may happen to rhyme with any other.
- Lines with different labels may come out the same, where rule 12 lets them share an end word.
- Lines with labels are written first, and take the first numbers. Then come the kept and typed lines with no label, and then the other lines with no label, in order.
- Where there are too few end words for rule 11, the verse gets as many different ones as it can, given how the lines with labels and the kept and typed lines end. The weights decide which are repeated.
- A redone line repeats another line's end word sooner than stay as it was, or than take another label's sound.
- Kept and typed lines may share end words, and are never refused for that.
- If several lines can't be filled, the first is named. Rhymes are only blamed if every line can be filled, and then the named line is the first of its label that can't rhyme with those before it, or that has no ending with a key. If several labels can't rhyme, the one that chooses first is blamed.
- `redo` names a missing line first, then the first kept line that doesn't fit or doesn't rhyme with the kept lines before it, and only then the line to redo.
- `redo` refuses a line that would read as it does now, even if it's said another way. Passing a line with no words in its place gets it.
- `finish` names a missing line first, then the first line whose wish can't be met even without rhyming, and only then one that can't rhyme. That one is chosen as in composing, among the lines that the wishes allow, and may be kept or typed.
- A kept or typed line counts as a fixed word for the order in which labels choose. Its sound counts as taken once its label has chosen. Blank typed text is an open line in every way.
- A typed line only gets the three reasons for typed lines, even if its form is at fault. So it doesn't scan, or it breaks a rule.
- A typed line with no label that can be divided so as to end in different words leaves the open and replaced lines the words that they need for rule 11, if it can. Several such lines choose in order, and don't look ahead to each other.
- Typed text is only trimmed at its ends. Its words are matched exactly, with one plain space between them. A message that quotes it shows other white space as an escape.
- A typed line draws one number for each word, even if it has only one reading. A kept line draws none.
- A replaced line isn't new just because it's said or divided another way. It may come out as another line's old text.
- A form with no lines gives a verse with no lines.
