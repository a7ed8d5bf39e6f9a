import ./sketches { all_words, sketch_axis }

// Shows a stretched band as <aaa>, and a repeated one as (abab).
fn divided(text: Str, border: Size? = none) -> Text {
  (lines, ornament) = sketch_axis(text)
  divide(lines, ornament, border)
    .map(band => {
      part = text[band.start..band.end]
      match band.kind {
        :fixed => "{part}"
        :stretched => "<{part}>"
        :repeated => "({part})"
      }
    })
    .join("")
}

test "identical lines stretch, and motifs repeat" {
  expect divided("[aaaa]") == "[<aaaa>]"
  expect divided("aaaa") == "<aaaa>"
  expect divided("[aabbaabbaabba]") == "[(aabbaabbaabb)a]"
  expect divided("[ababababbbbbbb]") == "[(ababab)a<bbbbbbb>]"
}

test "an axis with nothing to repeat is one fixed band" {
  expect divide([], [], none).is_empty()
  expect divided("a") == "a"
  expect divided("abcdefgh") == "abcdefgh"
}

test "both sides of a central ornament stretch" {
  expect divided("[aaaGGGGGaaa]") == "[<aaa>GGGGG<aaa>]"
  expect divided("[ababABabab]") == "[(abab)AB(abab)]"
  expect divided("AAAA") == "AAAA"
}

test "a short run beside a long one stays fixed" {
  expect divided("[aaaaaa/gg/aaaaaa]") == "[<aaaaaa>/gg/<aaaaaa>]"
  expect divided("[aaaaaa/bbb]") == "[<aaaaaa>/<bbb>]"
}

test "a thick outline doesn't stretch, even if nothing else can" {
  expect divided("###abcdef###") == "###abcdef###"
  expect divided("###aaaaaa###") == "###<aaaaaa>###"
}

test "a border replaces the guess" {
  expect divided("####aaaa####", 4) == "####<aaaa>####"
  expect divided("aaaaaa", 2) == "aa<aa>aa"
  expect divided("aaaaaa", 99) == "aaaaaa"
  expect divided("[aaTITLEDaa]") == "[aaTITLEDaa]"
  expect divided("[aaTITLEDaa]", 1) == "[<aa>TITLED<aa>]"
}

test "every short axis can be rebuilt from its bands, with its ornament fixed" {
  border: Size? = each(none, 0, 1)
  for word in all_words("ab", 11) + all_words("abA", 7) {
    (lines, ornament) = sketch_axis(word)
    var rebuilt = ""
    for band in divide(lines, ornament, border) {
      motif = word[band.start..band.start + band.stored]
      if band.kind is :stretched { expect motif.size == 1 }
      if band.kind is not :fixed { expect not motif.contains("A") }
      rebuilt.add(motif.repeat(band.length() / band.stored))
    }

    expect rebuilt == word
  }
}
