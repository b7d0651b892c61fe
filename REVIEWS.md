# Reviews

## 2027-01-08, of ec3491b
No bug found.

### What was tried
All through a caller that isn't committed:
- 100,000 small random vocabularies and forms of up to 11 lines, with phrases, several pronunciations, repeated links, fixed words, each kind of wish, and numbers at both ends of their range. A separate model lists every line and applies the rules in NOTES.md. Given the same numbers, `compose` and `finish` wrote just its verse or named the same line, and so did 64,000 calls of `redo`.
- The ticket's seven cases, and a ballad stanza from the words and links of eight lines of a hymn, 2,000 times each. Every stanza had four end words.
- Odd but allowed input: wide, combining and control characters, spaces inside words, the smallest and largest weights, a fixed word far past the end, and empty forms, lines and vocabularies.
- Sizes. With 130,000 words, 100 lines with no label took 14 seconds and 50 couplets took 11, and a typed text of 130,000 words was refused at once. With 20,000 words, 3,000 lines of blank verse, ballads or haiku took 21 to 34 seconds. With 2,000 words, 20,000 lines took 12.

The demo runs, and slow/importer_claims.sh passes.

### For the owner to decide
README.md or NOTES.md allows each of these, but a user could be hurt by it. The caller gets no warning in 1 to 5. Unless a case says otherwise, the words are day and way (`/`, key ay) and night and light (`/`, key ight), with no links.

1. **A line with a label can repeat an end word that it could have avoided.** Take three lines of `/`: one with no label and "night" fixed last, then B and B. Half of the runs gave "night, light, night" or "night, night, light", though "night, day, way" fits. The same happens if the first line is typed as "night", or if a ballad's lines with no label can only end in "night" or "light". The ticket's first must-hold speaks against it for the lines that the package writes, and its rule that labels don't give way speaks for it.
2. **Redoing a rhyming line can bring a repeat back.** Add bright and white (key ight), with the same form and nothing fixed. Redoing index 1 of "bright, night, light" gave "bright, bright, light" half of the time, though "white" fits.
3. **With too few words, one is repeated.** With only day and night, redoing index 0 of "day, night" gives "night, night", with no labels or with labels A and B. Composing three lines with no label repeats a word too.
4. **A phrase hides a repeat.** Take at `x`, night `/` and "at night" `x/`, with a link from "at" to "night".
   - Add "by day" `x/`, and finish two lines of `x/` with no label, the first typed as "at night". Half of the time the open line prints as "at night" too, though "by day" fits.
   - Or give "night" and "at night" one key. A couplet of `x/` is then "at night, at night".
   - Or add by `x`, linked to "night", and "by night" `x/`. Finish four lines of `x/` with no label: typed "at night", typed "by night", open and open. Half of the runs leave an open line without its own end word, though the other half show that it can be done.
5. **A label with stray white space is another label.** Lines labeled "A" and "A\r", as from a file with Windows line ends, never rhymed. A word or a key like that is refused.
6. **Two messages hide stray white space.** A link to "night\r", or that as a fixed word, is rightly refused. But the message has the raw carriage return, so it seems to say that "night" is unknown.
7. **A word that ends in a zero-width joiner is refused** for stray white space. Some Malayalam text spells words that way, as in "അവന്" followed by U+200D.
