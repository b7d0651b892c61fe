// Saves lines and wishes as a caller would.

import bytes
import json
import verses { Line, Wish, Word }

test "any verse reads back equal" (verse: List<Line>) {
  expect json.decode<List<Line>>(json.encode(verse)) == verse
  expect bytes.try_decode<List<Line>>(bytes.encode(verse)) == verse
}

test "any wishes read back equal" (wishes: List<Wish>) {
  expect json.decode<List<Wish>>(json.encode(wishes)) == wishes
  expect bytes.try_decode<List<Wish>>(bytes.encode(wishes)) == wishes
}

test "a verse is saved as the JSON that earlier drafts have" {
  verse = [Word("fire", "/x", "ire"), Word("at night", "x/")].map(word => Line { words: [word] })
  saved = `[{"words":[{"text":"fire","stresses":["stressed","unstressed"],"rhyme_key":"ire",`
    + `"can_start_line":true,"can_end_line":true}]},`
    + `{"words":[{"text":"at night","stresses":["unstressed","stressed"],`
    + `"can_start_line":true,"can_end_line":true}]}]`
  expect json.encode(verse) == saved
  expect json.decode<List<Line>>(saved) == verse
}

test "lines and wishes print as text, though they're saved as words" {
  line = Line { words: [Word("fire", "/x", "ire"), Word("at night", "x/")] }
  wishes: List<Wish> = [:open, :keep(line), :typed("fire"), :replace(line)]
  expect "{line}" == "fire at night"
  expect "{wishes}" == `[open, keep(fire at night), typed("fire"), replace(fire at night)]`
}
