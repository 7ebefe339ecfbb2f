// The phrases that announce an example or a cross-reference, in English or Indonesian.
//
// Each place has its own list. A phrase that counts wrongly costs the table a real option, so the
// less that a place says by itself, the surer its phrases have to be. The lists are made from these
// groups, and cues.tests shows where each phrase counts.

// These are ordinary words too, as in "Print an example".
const example_nouns: List<Text> = ["example", "examples", "contoh"]
const phrases_with_nouns: List<Text> = ["for example", "sebagai contoh"]
const phrases_without_nouns: List<Text> = ["for instance", "such as", "contohnya", "misalnya"]

// The usual phrases for a reference. A rarer one is known only where a list below names it.
pub const see_also: List<Text> = ["see also", "lihat juga"]

// These count only at the start of a clause, unlike the one in "to see it all".
pub const reference_verbs: List<Text> = ["see", "lihat"]

// The next lists are for `wording.Words`, which has no punctuation, so "e.g." is "e g".

// A heading or a final colon already says that something follows, so any of these will do, anywhere
// in it. They also count as a whole sentence, and show that a list isn't all of an option's
// choices. The phrases with nouns are found by their nouns. "misal" is short for "misalnya", and is
// known wherever that is, except as an open ending.
pub const example_words: List<Text> = example_nouns + phrases_without_nouns + ["e g", "misal"]

// A title, such as a bold "Example 1", starts with the noun.
pub const example_titles: List<Text> = example_nouns

// These start a heading, or are a whole sentence. In prose, "references" could be about anything.
pub const reference_titles: List<Text> = see_also + ["lihat pula", "references", "rujukan"]

// A sentence that breaks off after one of these goes on in the text below it. A noun could be where
// it really ends, and so could any of them before a full stop.
pub const open_endings: List<Text> = phrases_with_nouns + phrases_without_nouns + see_also

// This full stop is the phrase's own, so it's no sign that the sentence has ended.
pub const abbreviated_endings: List<Text> = ["e g"]

// The last lists are for the middle of a sentence, and are matched with their punctuation.

// A noun needs its colon here.
pub const examples_in_sentence: List<Text> = phrases_with_nouns
  + phrases_without_nouns
  + example_nouns.map(noun => "{noun}:")
  + ["e.g.", "misal"]

pub const references_in_sentence: List<Text> = see_also + ["lihat pula", "also see"]
