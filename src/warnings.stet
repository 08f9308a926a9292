// Words the warnings about what might make a map misleading. Each is one line.
import ./lexicon { Reading }

pub fn about_list(reading: Reading) -> List<Text> {
  if reading.skipped_count == 0 { return [] }
  ["skipped {reading.skipped_count.with_noun("row")} with \"?\" or a dash for a word"]
}
