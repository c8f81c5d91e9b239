// What a wording is called, wherever the page or the server names one.
import ./direction { isolated }

pub fn label_of(number: Int, topic: Str) -> Text { "¶{number} {isolated(topic)}" }

expect label_of(3, "Humps") == "¶3 Humps"
expect label_of(3, "אן\u{202e}") == "¶3 \u{2068}אן\u{2069}"
