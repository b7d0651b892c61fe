# Notes

## Rules that must always hold
1. Every line has exactly the syllables and stresses that I asked for, and my fixed words stand where I put them.
2. Every word is one of mine, and follows the word before it by one of my links.
3. Lines that should rhyme end in different words with the same rhyme key.
4. If any verse fits my form and wishes, I get one, with as many different rhyme sounds as they allow, whatever the random numbers are.
5. If none does, I'm told which line is at fault, with a true reason, and get nothing fudged.
6. My kept lines are untouched, my typed lines read as typed, and each replaced line reads differently.
7. If a line can be redone, it is. That changes how it reads, and changes no other line. Rules 1 to 3 still hold, and rule 5 holds if it can't be.
8. A line that's written or redone for me avoids other lines' end words, as README.md says, whatever the random numbers are. That never costs me a verse or a rhyme sound.
9. A verse that I save and read back is the same verse.

## Other rules
These are the ones that neither SPEC.md nor README.md gives.

### Text
- White space means every Unicode space and line break, tabs, and the zero-width characters U+200B to U+200D, U+2060 and U+FEFF. A text is blank if it has nothing else.
- Only `LineForm(pattern, rhyme)` trims a label, or takes a blank one as none. One that's put straight into the field, as in `LineForm { meter, rhyme: "" }`, is a label just as it stands.
- Typed text is only trimmed at its ends. Its words are matched with one plain space between them.
- A message about stray white space, or one that quotes typed text, shows all white space but a plain space as an escape, such as `\r`.
- A redone or replaced line isn't new just because it's said another way, or divided into other words. To get the same text again, pass a line with no words as the old one.
- A replaced line may come out as another line's old text.

### Rhymes and end words
- A line that's alone with its label may end in a word with no key.
- A word that's listed both with a key and without has two sounds. So two labels can be made to end in it, to give the verse its most sounds.
- Only a line's form and wish decide whether it can end in just one word. So if rhyme forces one of a label's lines onto a taken word, the label ignores taken words for all of its lines.
- A kept or typed line's sound only counts against other labels once its own label has chosen.
- Lines with different labels may come out the same, where they may share an end word.
- Kept and typed lines may share end words, and are never refused for that.
- A typed line with no label that can be divided so as to end in different words leaves the open and replaced lines the end words that they need, if it can. Several such lines choose in order, and don't look ahead to each other.
- A form with no lines gives a verse with no lines.

### Random numbers
- Each word that can start a line is equally likely to. Having more pronunciations makes no word likelier, there or after a link.
- A link that's listed twice has the sum of its weights.
- Lines with labels take the first numbers. Then come the kept and typed lines with no label, and then the other lines with no label, in order.
- A typed line draws its numbers even if it has only one reading.
- A refusal draws no number, apart from `redo`'s `:no_other_line`, which draws as many as writing the old text again would.

### Which fault is named
- `compose` and `finish` name a missing line first, and then the first line whose wish can't be met even without rhyming. Only if there's none do they blame a rhyme.
- The line that's blamed for a rhyme is the first of its label that can't rhyme with those before it, or that has no ending with a key. It may be kept or typed. If several labels can't rhyme, the one that chooses first is blamed.
- `redo` names a missing line first, then the first kept line that doesn't fit or doesn't rhyme with the kept lines before it, and only then the line to redo.
- A typed line only gets the three reasons for typed lines, even if its form is at fault. So it doesn't scan, or it breaks a rule.
- `Vocabulary` names the first word at fault. A blank text, a lack of syllables and a blank key come before stray white space, and that in the text comes before that in the key.
