part of writing

proof fn words_are_all_but_spaces(text: [u8]) {
  decreases text.size
  claim text.word_list().flat_map(each => each) == compact(text)

  start = text.word_start(0)
  if start < text.size {
    end = text.word_end(start + 1)
    words_are_all_but_spaces(text[end..])
    prove compact(text[..start]) == []
    prove compact(text[start..end]) == text[start..end]
  }
}
