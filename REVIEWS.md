# Reviews

## 2027-01-08, of ec3491b
No bug found.

### What was tried
All through a caller that isn't committed:
- 100,000 small random vocabularies and forms of up to 11 lines, with phrases, several pronunciations, repeated links, fixed words, each kind of wish, and numbers at both ends of their range. A separate model lists every line and applies the rules in NOTES.md. Given the same numbers, `compose` and `finish` wrote just its verse or named the same line, and so did 64,000 calls of `redo`.
- The ticket's seven cases, and a ballad stanza from the words and links of eight lines of a hymn, 2,000 times each. Every stanza had four end words.
- Odd but allowed input: wide, combining and control characters, spaces inside words, the smallest and largest weights, a fixed word far past the end, and empty forms, lines and vocabularies.
- Sizes. With 130,000 words, 100 lines with no label took 14 seconds and 50 couplets took 11, and a typed text of 130,000 words was refused at once. With 20,000 words, 3,000 lines of blank verse, ballads or haiku took 21 to 34 seconds. With 2,000 words, 20,000 lines took 12.

The demo runs, and slow/importer_claims.sh passes.

### For the owner to decide
README.md or NOTES.md allows each of these, but a user could be hurt by it. The caller gets no warning in 1 to 5. Unless a case says otherwise, the words are day and way (`/`, key ay) and night and light (`/`, key ight), with no links.

1. **A line with a label can repeat an end word that it could have avoided.** Take three lines of `/`: one with no label and "night" fixed last, then B and B. Half of the runs gave "night, light, night" or "night, night, light", though "night, day, way" fits. The same happens if the first line is typed as "night", or if a ballad's lines with no label can only end in "night" or "light". The ticket's first must-hold speaks against it for the lines that the package writes, and its rule that labels don't give way speaks for it.
2. **Redoing a rhyming line can bring a repeat back.** Add bright and white (key ight), with the same form and nothing fixed. Redoing index 1 of "bright, night, light" gave "bright, bright, light" half of the time, though "white" fits.
3. **With too few words, one is repeated.** With only day and night, redoing index 0 of "day, night" gives "night, night", with no labels or with labels A and B. Composing three lines with no label repeats a word too.
4. **A phrase hides a repeat.** Take at `x`, night `/` and "at night" `x/`, with a link from "at" to "night".
   - Add "by day" `x/`, and finish two lines of `x/` with no label, the first typed as "at night". Half of the time the open line prints as "at night" too, though "by day" fits.
   - Or give "night" and "at night" one key. A couplet of `x/` is then "at night, at night".
   - Or add by `x`, linked to "night", and "by night" `x/`. Finish four lines of `x/` with no label: typed "at night", typed "by night", open and open. Half of the runs leave an open line without its own end word, though the other half show that it can be done.
5. **A label with stray white space is another label.** Lines labeled "A" and "A\r", as from a file with Windows line ends, never rhymed. A word or a key like that is refused.
6. **Two messages hide stray white space.** A link to "night\r", or that as a fixed word, is rightly refused. But the message has the raw carriage return, so it seems to say that "night" is unknown.
7. **A word that ends in a zero-width joiner is refused** for stray white space. Some Malayalam text spells words that way, as in "അവന്" followed by U+200D.

## 2027-01-08, of 34ce563
No bug found. This review looked where the one above didn't.

### What was tried
All through callers that aren't committed:
- Other ways to import it. Programs were released and run with a `draw` that reads a list, a `draw` that itself calls `compose`, a vocabulary that's a constant, and a form and words that were saved as JSON and read back. 1,000 tasks that shared a vocabulary gave the same verses as a loop. JavaScript and WebAssembly builds printed just what the native one did, for 500 seeds.
- Forms too large for a model that tries everything. 6,000 had 15 to 70 lines of one word, with mixed wishes, and were built from a known verse. None was refused. The lines with no label got as many end words as a separate matching did, even in the 4,340 that had too few, and the lines with labels came out as they did alone.
- The ticket's second must-hold, against the package as it was at 2f5201d. 3,000 calls of `compose`, `finish` and `redo`, on sonnets, limericks, quatrains and villanelles, gave the same answers.
- Words and links counted from 82,000 words of prose, with a link listed each time it occurs, and from its first 600 and 6,000. The forms had 400 to 2,156 lines: sonnet cycles, terza rima, refrains, fixed first and last words, and 200 lines on one rhyme. No call took over 15 seconds. In 20,000 runs, a line's end words came up in proportion to their counts.
- Fewer and larger rhyme families. With 130,000 words, going from 10,000 keys to 5 added at most half to the time of a sonnet, 50 couplets or 100 lines on one rhyme.

### For the owner to decide
The docs rule out none of these, but a user could be hurt by each. The numbers go on from the list above, and the words are the same. The caller gets no warning in 8 to 10.

8. **A ballad labeled ABCB can be forced to repeat an end word.** Take only night, light and bright (`/`, key ight) and love (`/`, no key), and four lines of `/` labeled A, B, C and B. In all 4,000 runs, both the first and third lines were "love", as in "love, night, love, light". "love, night, bright, light" fits, but "love" twice counts as two sounds. With A and C left blank, all four words were used. ABCB is the usual way to write a ballad's scheme, so the ticket's complaint stands for anyone who writes it that way.
9. **When words run short, the repeats come early and pile up.** With eight lines of `/` and no labels, nine runs in ten repeated a word within the first four lines, and a third used one word four times or more. With the words of the ticket's case 6 and six lines of `x/` with no labels, 86% of the verses began with "the night" four times.
10. **A word can rhyme with itself and an invisible character.** "night" followed by a left-to-right mark (U+200E) or a soft hyphen (U+00AD), as in pasted text, is accepted. Given one key, it and "night" make a couplet whose lines look the same.
11. **An importer can't save a `Line` as JSON or bytes.** `data Song { verse: List<Line> }` with `Song is Json` or `Song is Bytes` doesn't compile, and nor does `Line is Json` in the importer. Saving each line's `words` and making the `Line` again works, but README.md doesn't say so.
12. **Correcting a word makes the lines that have it unusable.** Write "day, night" with no labels while "day" has no key, and then give it the key ay. Redoing index 1 is now refused, as is keeping index 0, with "line 1 can't be kept, since it doesn't fit the form or the vocabulary". The message doesn't name the word. The same line is accepted if it's typed.
13. **A refrain can't have a label.** Three lines of `/` labeled A, with the first and last typed as "night", are refused as unable to rhyme. SPEC.md asks for that, but a villanelle or a chorus needs its repeats left without labels, and README.md doesn't say so.
