import ./models { model_bands_in }
import ./sketches { all_words, sketch_axis }

fn equal_ends(border: Size?) -> Ends? { border.map(width => Ends { first: width, last: width }) }

// Shows a stretched band as <aaa>, and a repeated one as (abab).
fn divided(text: Str, border: Size? = none) -> Text {
  (lines, marked) = sketch_axis(text)
  divide(lines, marked, equal_ends(border))
    .map(band => {
      part = text[band.start..band.end]
      match band.kind {
        :fixed => "{part}"
        :stretched => "<{part}>"
        :repeated => "({part})"
      }
    })
    .join("")
}

test "identical lines stretch, and motifs repeat" {
  expect divided("[aaaa]") == "[<aaaa>]"
  expect divided("aaaa") == "<aaaa>"
  expect divided("[aabbaabbaabba]") == "[(aabbaabbaabb)a]"
  expect divided("[ababababbbbbbb]") == "[(ababab)a<bbbbbbb>]"
}

test "an axis with nothing to repeat is one fixed band" {
  expect divide<Int>([], [], none).is_empty()
  expect divided("a") == "a"
  expect divided("abcdefgh") == "abcdefgh"
}

test "both sides of a central ornament stretch" {
  expect divided("[aaaGGGGGaaa]") == "[<aaa>GGGGG<aaa>]"
  expect divided("[ababABabab]") == "[(abab)AB(abab)]"
  expect divided("AAAA") == "AAAA"
}

test "of two runs that overlap, the one that saves more wins, and the other keeps the rest" {
  expect divided("aaaababab", 0) == "<aaa>(ababab)"
  expect divided("ababaaaaaa", 0) == "(abab)<aaaaaa>"

  // The repeating run is longer, but it saves three lines and the other saves four.
  expect divided("bcabcaaaaa", 0) == "bcabc<aaaaa>"
}

test "a motif that really saves more is tiled, unless it's marked as ornament" {
  expect divided("#aaaaaaaaxxxxaaaaaaxxxxaaaaaaaa#") == "#aa(aaaaaaxxxxaaaaaaxxxx)aaaaaaaa#"
  expect divided("#aaaaaaaaXXXXAAAAAAXXXXaaaaaaaa#") == "#<aaaaaaaa>XXXXAAAAAAXXXX<aaaaaaaa>#"
}

test "a tie goes to the shorter motif, and then to the earlier run" {
  expect divided("babaaa", 0) == "bab<aaa>"
  expect divided("aaabab", 0) == "<aaa>bab"
  expect divided("ababcbc", 0) == "(abab)cbc"
  expect divided("cbcbaba", 0) == "(cbcb)aba"
}

test "a short run beside a long one stays fixed" {
  expect divided("[aaaaaa/gg/aaaaaa]") == "[<aaaaaa>/gg/<aaaaaa>]"
  expect divided("[aaaaaa/bbb]") == "[<aaaaaa>/<bbb>]"
}

test "a thick outline doesn't stretch, even if nothing else can" {
  expect divided("###abcdef###") == "###abcdef###"
  expect divided("###aaaaaa###") == "###<aaaaaa>###"
}

fn grows(lines: [Int]) -> Bool {
  divide(lines, List.filled(lines.size, false), none).any(band => band.kind is not :fixed)
}

test "a run and its mirror image both grow, unless they lie wholly in the outer quarter" {
  size = each(2..=40)
  for end in 2..=size {
    for start in 0..end {
      for period in 1..=(end - start) / 2 {
        // Each line outside the run is unlike any other.
        lines = List.filled_by(size, at => if start <= at < end { at % period } else { size + at })
        is_frame = 4 * end <= size or 4 * (size - start) <= size
        expect (lines, grows(lines), grows(lines.reversed())) == (lines, not is_frame, not is_frame)
      }
    }
  }
}

test "a border replaces the guess" {
  expect divided("####aaaa####", 4) == "####<aaaa>####"
  expect divided("aaaaaa", 2) == "aa<aa>aa"
  expect divided("aaaaaa", 99) == "aaaaaa"
  expect divided("[aaTITLEDaa]") == "[aaTITLEDaa]"
  expect divided("[aaTITLEDaa]", 1) == "[<aa>TITLED<aa>]"
}

test "every short axis can be rebuilt from its bands, with its ornament fixed" {
  border: Size? = each(none, 0, 1)
  for word in all_words("ab", 11) + all_words("abA", 7) {
    (lines, marked) = sketch_axis(word)
    var rebuilt = ""
    for band in divide(lines, marked, equal_ends(border)) {
      motif = word[band.start..band.start + band.stored]
      if band.kind is :stretched { expect motif.size == 1 }
      if band.kind is not :fixed { expect not motif.contains("A") }
      rebuilt.add(motif.repeat(band.length() / band.stored))
    }

    expect rebuilt == word
  }
}

fn expect_the_models_bands(word: Str, border: (Size, Size)?) {
  (lines, marked) = sketch_axis(word)
  ends = border.map(((first, last)) => Ends { first, last })
  flexible = divide(lines, marked, ends).filter(band => band.kind is not :fixed)
  expect (word, flexible.map(band => (Int(band.start), Int(band.end), Int(band.stored))))
    == (word, model_bands_in(word, border))
  expect flexible.all(band => (band.kind is :stretched) == (band.stored == 1))
}

test "every short axis has the bands that the rules in NOTES.md choose" {
  border: (Size, Size)? = each(none, (0, 0), (2, 2), (3, 0))
  for word in all_words("ab", 11) + all_words("abc", 8) + all_words("abA", 7) {
    expect_the_models_bands(word, border)
  }
}

type Small = Int where 0 <= it <= 6

test "a longer axis has the bands that the rules in NOTES.md choose" (
  motifs: List<(List<Small>, Small)>,
  border: (Small, Small)?,
) {
  var word = "a"
  for (motif, copies) in motifs.first_items(8) {
    word.add(motif.first_items(4).map(at => "abcabcA"[at..at + 1]).join("").repeat(copies))
  }

  expect_the_models_bands(word, border.map(((first, last)) => (Size(first), Size(last))))
}
