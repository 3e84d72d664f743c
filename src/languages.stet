// The languages that the planner knows, by their usual English names.
import unicode

// Each name is a language of its own. So don't add a second name for one, such as Farsi for
// Persian, or two pairs who speak it could be kept apart with no warning.
const names: List<Text> = [
  "Afrikaans",
  "Akan",
  "Albanian",
  "American Sign Language",
  "Amharic",
  "Arabic",
  "Armenian",
  "Assamese",
  "Aymara",
  "Azerbaijani",
  "Balochi",
  "Bambara",
  "Basque",
  "Belarusian",
  "Bengali",
  "Bhojpuri",
  "Bosnian",
  "Breton",
  "British Sign Language",
  "Bulgarian",
  "Burmese",
  "Cantonese",
  "Catalan",
  "Cebuano",
  "Chechen",
  "Chichewa",
  "Chinese",
  "Corsican",
  "Croatian",
  "Czech",
  "Danish",
  "Dari",
  "Dhivehi",
  "Dinka",
  "Dutch",
  "Dzongkha",
  "English",
  "Esperanto",
  "Estonian",
  "Ewe",
  "Faroese",
  "Fijian",
  "Filipino",
  "Finnish",
  "French",
  "Frisian",
  "Fula",
  "Galician",
  "Georgian",
  "German",
  "Greek",
  "Greenlandic",
  "Guarani",
  "Gujarati",
  "Haitian Creole",
  "Hakka",
  "Hausa",
  "Hawaiian",
  "Hebrew",
  "Hindi",
  "Hmong",
  "Hokkien",
  "Hungarian",
  "Icelandic",
  "Igbo",
  "Ilocano",
  "Indonesian",
  "Irish",
  "Italian",
  "Japanese",
  "Javanese",
  "Kannada",
  "Kashmiri",
  "Kazakh",
  "Khmer",
  "Kikuyu",
  "Kinyarwanda",
  "Kirundi",
  "Konkani",
  "Korean",
  "Kurdish",
  "Kyrgyz",
  "Lao",
  "Latin",
  "Latvian",
  "Lingala",
  "Lithuanian",
  "Luganda",
  "Luxembourgish",
  "Macedonian",
  "Maithili",
  "Malagasy",
  "Malay",
  "Malayalam",
  "Maltese",
  "Mandarin",
  "Maori",
  "Marathi",
  "Mongolian",
  "Montenegrin",
  "Nahuatl",
  "Navajo",
  "Nepali",
  "Norwegian",
  "Odia",
  "Oromo",
  "Papiamento",
  "Pashto",
  "Persian",
  "Polish",
  "Portuguese",
  "Punjabi",
  "Quechua",
  "Romani",
  "Romanian",
  "Romansh",
  "Russian",
  "Samoan",
  "Scottish Gaelic",
  "Serbian",
  "Sesotho",
  "Shona",
  "Sindhi",
  "Sinhala",
  "Slovak",
  "Slovenian",
  "Somali",
  "Spanish",
  "Sundanese",
  "Swahili",
  "Swedish",
  "Tagalog",
  "Tajik",
  "Tamazight",
  "Tamil",
  "Tatar",
  "Telugu",
  "Thai",
  "Tibetan",
  "Tigrinya",
  "Tok Pisin",
  "Tongan",
  "Tswana",
  "Turkish",
  "Turkmen",
  "Ukrainian",
  "Urdu",
  "Uyghur",
  "Uzbek",
  "Vietnamese",
  "Welsh",
  "Wolof",
  "Xhosa",
  "Yiddish",
  "Yoruba",
  "Zulu",
]

const keys: Set<Text> = Set.of(names.map(name => unicode.name_key(name)))

pub spec fn is_language(written: Str, added: [Text]) -> Bool {
  keys.has(unicode.name_key(written))
    or any name in added { unicode.name_key(name) == unicode.name_key(written) }
}

// Returns whether this is a name on the list, or one that the organizer added, in any case.
pub fn is_known(written: Str, added: [Text]) -> Bool {
  claim result == is_language(written, added)

  key = unicode.name_key(written)
  keys.has(key) or added.any(name => unicode.name_key(name) == key)
}
